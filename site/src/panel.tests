import test_tabs { BrowserTab, css, wait }
import ./picture/camera { Point }
import ./rules/eel { Eel, Trust }
import ./rules/samples { colony_at, site }
import ./screens { at, card, click_at, color, day, diary, open_saved, open_tank, point_at, tally }

with test_tabs

// A hole is darker than the sand beside it, even at night.
fn has_burrow(tab: BrowserTab, point: Point) -> Bool {
  color(tab, point).g + 20 < color(tab, point + Point { x: 30.0 }).g
}

test "after a night, the diary tells who moved, and the tank shows it" {
  set_time_limit(120s)
  tab = open_tank()
  wait(20s)
  expect tab.count(css(".diary")) == 0

  // Pickle and Fennel are each right behind another eel.
  expect tally(tab, "fed") == "5 fed"
  tab.click("Let night fall")
  wait(800ms)
  expect has_burrow(tab, at(12, 6)) and not has_burrow(tab, at(12, 8))
  wait(8s)

  // Frighten them, so that the holes show.
  point_at(tab, at(12, 3))
  wait(1s)
  expect has_burrow(tab, at(12, 8)) and not has_burrow(tab, at(12, 6))
  expect day(tab) == "Day 2" and tally(tab, "out") == "0 of 8 out"
  expect diary(tab) == [
    "Noodle and Spigot began courting.",
    "Noodle edged closer to its mate.",
    "Wicket moved to have more room.",
    "Pickle moved to find more food.",
    "Fennel moved to find more food.",
    "Udon drifted in and dug a burrow.",
  ]

  click_at(tab, at(5, 7))
  expect card(tab) == "Spigot"
  expect tab.has_text(css(".resident"), "Courting Noodle")
}

test "pressing on an eel shows its card, and pressing on bare sand puts it away" {
  set_time_limit(120s)
  tab = open_tank()
  click_at(tab, at(12, 6) - Point { y: 60.0 })
  expect card(tab) == "Pickle"
  expect tab.texts(css(".resident p"))
    == ["Taylor's garden eel", "Underfed · Single", "Tonight: will move to find more food."]

  // Wicket is 100 away, where a gentle current calls for 200, and is directly upstream.
  expect tab.texts(css(".resident .gauge"))
    == ["Room 50%", "Food 0%", "Lookout in sight", "Eaten 0 of 3", "Trust 0%"]
  click_at(tab, at(7, 3))
  expect tab.texts(css(".resident .gauge"))[3] == "Eaten 2 of 3"
  click_at(tab, at(1, 1))
  expect card(tab) == "The residents"
}

test "pressing on an eel's neck shows its own card, and not that of the eel behind it" {
  set_time_limit(120s)
  var tank = colony_at([site(10, 5)], trust: 100)
  _ = tank.admit(Eel { species: :splendid, site: site(10, 2), trust: Trust(100) })
  tab = open_saved(tank)
  wait(4s)
  neck =
    List.filled_by(40, i => at(10, 2) + Point { x: F64(i % 20 * 3 - 30), y: F64(i / 20 * 8 - 90) })
  orange = neck.first_where(it => color(tab, it).r > color(tab, it).b + 130) else panic("no eel")
  click_at(tab, orange)
  expect tab.texts(css(".resident p"))[0] == "Splendid garden eel"
}
