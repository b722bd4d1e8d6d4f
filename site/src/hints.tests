// The line of hints under the tank.
import test_tabs { css, wait }
import ./rules/samples { feed_everyone, site, third_day }
import ./screens {
  at, day, diary, hint, open_saved, open_tank, pass_night, point_at, stage_shown, store_colony,
  stored_colony,
}

with test_tabs

test "a patient visit and a night bring the first stage, and the hints lead the way" {
  set_time_limit(120s)
  tab = open_tank()
  expect stage_shown(tab) == "Bare sand"
  expect tab.texts(css(".progress .gauge")) == ["Content 4 of 6", "Trust 0 of 10%"]
  expect tab.has_text(css(".hint"), "Reach into the tank")
  point_at(tab, at(10, 9))
  wait(1s)
  expect tab.has_text(css(".hint"), "They're hiding")
  wait(22s)
  expect tab.has_text(css(".hint"), "Many are underfed")
  expect tab.texts(css(".progress .gauge")) == ["Content 4 of 6", "Trust enough"]
  pass_night(tab)

  expect tab.is_visible("Your tank has become a few wary heads.")

  // Seven eels have 15 each, and the newcomer has 7.
  expect stage_shown(tab) == "A few wary heads"
  expect tab.texts(css(".progress .gauge")) == ["Content 8 of 10", "Trust 14 of 35%"]
}

pub const no_vacancy = "There's no vacancy for another eel. Turn the current or heap sand downstream, then let night fall."

test "the hint says that there's no vacancy, until a dune makes some" {
  set_time_limit(120s)
  tab = open_saved(samples.after_the_first_brood())
  wait(200ms)
  expect hint(tab) == no_vacancy

  // Another tab digs, since a hand here would cost some of the day's trust.
  var heaped = stored_colony(tab)
  samples.raise_dune(edit heaped, site(5, 7), handfuls: 5)
  store_colony(tab, heaped)
  wait(200ms)
  expect hint(tab) == "A good day's visit. Let night fall."
  pass_night(tab)
  expect diary(tab) == [
    "Bootlace hatched, a child of Wicket.",
    "Periscope hatched, a child of Clementine.",
    "A passing eel found no vacancy, and drifted on.",
  ]
}

test "the hint is the night's, or else the map's, or else the tool's" {
  set_time_limit(120s)
  tab = open_tank()
  tab.click("Heap")
  expect hint(tab).starts_with("Press and hold to heap sand.")
  tab.click("Food")
  expect hint(tab).starts_with("Green sites get enough plankton.")
  tab.click("Sight")
  expect hint(tab).starts_with("Lines join the eels")
  tab.click("Let night fall")
  expect hint(tab) == "Night falls, and those who can do better move."
  wait(5s)
  expect day(tab) == "Day 2" and hint(tab).starts_with("Lines join the eels")
  tab.click("Moods")
  expect hint(tab).starts_with("Press and hold to heap sand.")
}

test "the hint names the common complaint, and the diary tells what came of it" {
  set_time_limit(120s)
  (sites, complaint, outcome) = each(
    ([site(10, 3), site(11, 3)], "Many are crowded.", "Noodle moved to have more room."),
    (
      [site(0, 0), site(20, 10)],
      "Many are lonely.",
      "Noodle and Tango couldn't get a better site.",
    ),
  )

  var saved = third_day(sites, trust: 100)
  feed_everyone(edit saved)
  tab = open_saved(saved)
  expect hint(tab).starts_with(complaint)
  pass_night(tab)
  expect diary(tab) == [outcome]
}
