// The colony in the browser's storage: reloading, other tabs, and what can go wrong.
import random
import test_tabs { BrowserTab, css, open_tab, wait }
import ./rules/current { Strength }
import ./rules/samples { burrows, colony_at, raise_dune, site }
import ./screens {
  at, click_at, day, diary, open_saved, open_stored, open_tank, pass_night, shows_hole,
  store_colony, stored_colony, tally,
}

with test_tabs

test "the colony, its sand and its current are there after a reload" {
  set_time_limit(120s)
  tab = open_tank()
  pass_night(tab)
  tab.click("Brisk")
  tab.click("Heap")
  click_at(tab, at(3, 3))
  tab.reload()
  expect day(tab) == "Day 2" and tab.attribute("Brisk", "aria-pressed") == "true"
  kept = stored_colony(tab)
  expect kept.sand.height(site(3, 3)) > 75 and kept.eels[3].site == site(12, 8)
}

test "a saved colony with two eels in one burrow is refused" {
  set_time_limit(120s)
  good = json.encode(colony_at([site(3, 3), site(3, 7)]))
  (text, count) = each((good, "2"), (good.replace(`"row":7`, `"row":3`), "7"), ("nonsense", "7"))
  tab = open_stored(text)
  expect tally(tab, "out") == "0 of {count} out"
}

const unreadable_notice = "Your saved colony couldn't be read, so this is a new tank."

test "someone whose saved colony was cut short is told why the tank is new" {
  set_time_limit(120s)
  tab = open_stored(json.encode(samples.well_kept(5)).first_bytes(900))
  expect tab.is_visible(unreadable_notice)
}

test "the page warns just when there's a save that it refuses, and keeps that text" {
  set_time_limit(120s)
  good = json.encode(colony_at([site(3, 3), site(3, 7)]))
  text: Text? = each(
    none,
    good,
    "nonsense",
    good.replace(`"row":7`, `"row":3`),
    good.replace("spotted", "striped"),
  )

  is_refused = text is not none and text != good
  tab = open_stored(text)
  expect tab.is_visible(unreadable_notice) == is_refused
  tab.click("Brisk")
  expect tab.stored(:local, "colony.unread") == if is_refused { text } else { none }
  tab.reload()
  expect not tab.is_visible(unreadable_notice)
}

test "two tabs share one tank" {
  set_time_limit(120s)
  first = open_tank()
  second = open_tank()
  second.click("Roll call")
  second.click("Fennel")
  first.click("Lazy")
  pass_night(first)
  expect day(second) == "Day 2" and second.attribute("Lazy", "aria-pressed") == "true"
  second.click("Brisk")
  wait(2s)
  expect day(first) == "Day 2" and first.attribute("Brisk", "aria-pressed") == "true"
}

// A tab that was frozen, or couldn't save, hears only where the other has got to.
test "the diary is cleared if another tab's night went differently" {
  set_time_limit(120s)
  tab = open_tank()
  pass_night(tab)
  expect diary(tab).has("Pickle moved to find more food.")
  var theirs = stored_colony(tab)
  theirs.flow.strength = :lazy
  store_colony(tab, theirs)
  wait(400ms)
  expect tab.attribute("Lazy", "aria-pressed") == "true" and tab.count(css(".diary")) == 1

  // There, Pickle stayed where it was.
  var unmoved = night.founders()
  unmoved.begin_next_day()
  expect unmoved.eels.size == theirs.eels.size and unmoved.eels[3].site != theirs.eels[3].site
  store_colony(tab, unmoved)
  wait(400ms)
  expect day(tab) == "Day 2" and tab.count(css(".diary")) == 0
}

test "two tabs that let night fall together pass one night, and agree on it" {
  set_time_limit(180s)
  first = open_saved(night.founders())
  second = open_tab("/")
  second.set_frame_rate(5)
  first.click("Let night fall")
  wait(each(0ms, 600ms))
  second.click("Let night fall")
  wait(6s)
  expect day(first) == "Day 2" and day(second) == "Day 2"
  var expected = night.founders()
  _ = night.pass(edit expected)
  kept = stored_colony(first)
  expect kept.day == 2 and burrows(kept) == burrows(expected)
}

test "a tab that slept through another's days doesn't undo them when it wakes" {
  set_time_limit(120s)
  tab = open_saved(night.founders())
  tab.hide()
  store_colony(tab, samples.well_kept(5), is_heard: false)
  tab.show()
  wait(4s)
  expect stored_colony(tab).day == 6 and day(tab) == "Day 6"
}

test "whatever a tab does, it never saves over a change that it hasn't heard of" {
  set_time_limit(120s)
  tab = open_saved(night.founders())
  var theirs = each(night.founders(), samples.well_kept(2))
  raise_dune(edit theirs, site(3, 3))
  store_colony(tab, theirs, is_heard: false)
  match each("Brisk", "Let night fall", "Scoop") {
    "Scoop" => {
      tab.click("Scoop")
      click_at(tab, at(18, 1))
    }
    button => tab.click(button)
  }

  wait(1400ms)
  kept = stored_colony(tab)
  expect kept.sand == theirs.sand and kept.day == theirs.day and burrows(kept) == burrows(theirs)

  // It has caught up, so what it does next is kept.
  tab.click("Lazy")
  expect stored_colony(tab).flow.strength == :lazy and stored_colony(tab).sand == theirs.sand
}

test "the tank carries on when the browser has no room to save it" {
  set_time_limit(120s)
  tab = open_tank()
  tab.set_storage_full(true)
  tab.click("Brisk")
  pass_night(tab)
  expect day(tab) == "Day 2" and tab.attribute("Brisk", "aria-pressed") == "true"
}

const unsaved_notice = "Your changes couldn't be saved on this device."

// A new tank whose first night couldn't be saved, in a browser that has room again.
fn open_after_a_failed_save() -> BrowserTab {
  tab = open_tank()
  wait(12s)
  tab.set_storage_full(true)
  pass_night(tab)
  expect tab.is_visible(unsaved_notice)
  wait(15s)
  tab.click("Dismiss")
  tab.set_storage_full(false)
  tab
}

test "a tab whose save failed takes on another tab's, and saves the nights that follow" {
  set_time_limit(180s)
  first = open_after_a_failed_save()
  second = open_tab("/")
  expect day(first) == "Day 2" and day(second) == "Day 1"
  second.click("Brisk")
  second.close()
  first.click("Lazy")
  for _ in 0..3 { pass_night(first) }
  expect day(first) == "Day 4"
  kept = stored_colony(first)
  expect kept.eels.all(one => shows_hole(first, at(one.site.column, one.site.row)))
  first.reload()
  expect day(first) == "Day 4" and burrows(stored_colony(first)) == burrows(kept)
}

test "with no other tab, what couldn't be saved is kept once there's room" {
  set_time_limit(180s)
  tab = open_after_a_failed_save()
  tab.click("Lazy")
  for _ in 0..3 { pass_night(tab) }
  expect day(tab) == "Day 5"
  tab.reload()
  expect day(tab) == "Day 5" and tab.attribute("Lazy", "aria-pressed") == "true"
}

test "a tab whose save failed follows another at once, and says so if a save fails again" {
  set_time_limit(120s)
  tab = open_saved(night.founders())
  tab.set_storage_full(true)
  tab.click("Brisk")
  tab.click("Dismiss")
  tab.set_storage_full(false)
  store_colony(tab, samples.well_kept(2))
  expect day(tab) == "Day 3" and not tab.is_visible(unsaved_notice)
  tab.set_storage_full(true)
  tab.click("Lazy")
  expect tab.is_visible(unsaved_notice)
}

test "with nothing unsaved, erased storage brings a new tank, but damaged storage doesn't" {
  set_time_limit(120s)
  tab = open_saved(samples.well_kept(2))
  text: Text? = each(none, "nonsense")
  tab.store(:local, "colony", text, is_heard: each(true, false))
  tab.click("Lazy")
  expect day(tab) == if text is none { "Day 1" } else { "Day 3" }
  expect tab.stored(:local, "colony.unread") == text
}

test "a colony that couldn't be saved outlasts storage that's erased or damaged" {
  set_time_limit(120s)
  tab = open_saved(samples.well_kept(2))
  tab.set_storage_full(true)
  tab.click("Brisk")
  tab.set_storage_full(false)
  text: Text? = each(none, "nonsense")
  tab.store(:local, "colony", text, is_heard: each(true, false))
  tab.click("Lazy")
  expect day(tab) == "Day 3" and stored_colony(tab).day == 3
  expect stored_colony(tab).flow.strength == :lazy and tab.stored(:local, "colony.unread") == text
}

// What another tab, or the person, can leave in the storage.
type Write = later_day | unreadable | erased

type Step = change | fill | make_room | write(what: Write, is_heard: Bool)

// One long run is quicker than many short ones, since each has to open the page.
fn drawn_steps(seed: u64) -> List<Step> {
  var rng = random.new(seed)
  List.filled_by(80, _ => match rng.below(10) {
    0 | 1 => :fill
    2 | 3 => :make_room
    4 => :write(:later_day, rng.below(2) == 0)
    5 => :write(Write.all[rng.below(Write.all.size)], rng.below(2) == 0)
    else => :change
  })
}

fn strength_shown(tab: BrowserTab) -> Strength {
  Strength.all.first_where(one => tab.attribute(one.label, "aria-pressed") == "true")
    else panic("no strength is chosen")
}

// Returns the strength that was asked for.
fn change_the_current(tab: BrowserTab) -> Strength {
  next = Strength.all[(Int(strength_shown(tab)) + 1) % Strength.all.size]
  tab.click(next.label)
  next
}

fn founders_on(wanted: Int) -> Colony {
  var tank = night.founders()
  samples.skip_to_day(edit tank, wanted)
  tank
}

test "a change that has room is saved, and never over another tab's, whatever came before" {
  set_time_limit(180s)
  tab = open_tab("/")
  var is_full = false, is_up_to_date = true, latest_day = 1
  var their_day: Int? = none
  for step in drawn_steps(u64(each(0..4))) {
    match step {
      :fill | :make_room => {
        is_full = step == :fill
        tab.set_storage_full(is_full)
      }
      :write(what, is_heard) => {
        latest_day += 1
        text: Text? = match what {
          :later_day => json.encode(founders_on(latest_day))
          :unreadable => "nonsense {latest_day}"
          :erased => none
        }

        tab.set_storage_full(false)
        tab.store(:local, "colony", text, is_heard)
        tab.set_storage_full(is_full)
        their_day = if what == :later_day { latest_day } else { none }
        is_up_to_date = false
      }
      :change => {
        asked = change_the_current(tab)

        // Only catching up may cost a change.
        if is_up_to_date { expect strength_shown(tab) == asked }
        is_up_to_date = true
        if their_day is some(number) { expect day(tab) == "Day {number}" }
        if is_full { continue }

        // This is what a reload would open.
        kept = json.try_decode<Colony>(tab.stored(:local, "colony") else "") else night.founders()
        expect day(tab) == "Day {kept.day}" and strength_shown(tab) == kept.flow.strength
      }
    }
  }
}
