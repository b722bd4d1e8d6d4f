// Whatever happens to the browser's storage, in any order.
import json
import random
import test_tabs { BrowserTab, open_tab }
import ./rules/colony { Colony }
import ./rules/current { Strength }
import ./rules/night
import ./rules/samples
import ./screens { day }

with test_tabs

// What another tab, or the person, can leave in the storage.
type Write = later_day | unreadable | erased

type Step = change | fill | make_room | write(what: Write, is_heard: Bool)

// One long run is quicker than many short ones, since each has to open the page.
fn drawn_steps(seed: u64) -> List<Step> {
  var rng = random.new(seed)
  List.filled_by(80, _ => match rng.below(10) {
    0 | 1 => :fill
    2 | 3 => :make_room
    4 => :write(:later_day, rng.below(2) == 0)
    5 => :write(Write.all[rng.below(Write.all.size)], rng.below(2) == 0)
    else => :change
  })
}

fn strength_shown(tab: BrowserTab) -> Strength {
  Strength.all.first_where(one => tab.attribute(one.label, "aria-pressed") == "true")
    else panic("no strength is chosen")
}

// Returns the strength that was asked for.
fn change_the_current(tab: BrowserTab) -> Strength {
  next = Strength.all[(Int(strength_shown(tab)) + 1) % Strength.all.size]
  tab.click(next.label)
  next
}

fn founders_on(wanted: Int) -> Colony {
  var tank = night.founders()
  samples.skip_to_day(edit tank, wanted)
  tank
}

test "a change that has room is saved, and never over another tab's, whatever came before" {
  set_time_limit(180s)
  tab = open_tab("/")
  var is_full = false, is_up_to_date = true, latest_day = 1
  var their_day: Int? = none
  for step in drawn_steps(u64(each(0..4))) {
    match step {
      :fill | :make_room => {
        is_full = step == :fill
        tab.set_storage_full(is_full)
      }
      :write(what, is_heard) => {
        latest_day += 1
        text: Text? = match what {
          :later_day => json.encode(founders_on(latest_day))
          :unreadable => "nonsense {latest_day}"
          :erased => none
        }

        tab.set_storage_full(false)
        tab.store(:local, "colony", text, is_heard)
        tab.set_storage_full(is_full)
        their_day = if what == :later_day { latest_day } else { none }
        is_up_to_date = false
      }
      :change => {
        asked = change_the_current(tab)

        // Only catching up may cost a change.
        if is_up_to_date { expect strength_shown(tab) == asked }
        is_up_to_date = true
        if their_day is some(number) { expect day(tab) == "Day {number}" }
        if is_full { continue }

        // This is what a reload would open.
        kept = json.try_decode<Colony>(tab.stored(:local, "colony") else "") else night.founders()
        expect day(tab) == "Day {kept.day}" and strength_shown(tab) == kept.flow.strength
      }
    }
  }
}
