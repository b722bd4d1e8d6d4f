import test_tabs { BrowserTab, css, wait }
import ./picture/camera { Point }
import ./screens { at, color, day, open_tank, pass_night, point_at, tally }

with test_tabs

// A hole is darker than the sand beside it, even at night.
fn has_burrow(tab: BrowserTab, point: Point) -> Bool {
  color(tab, point).g + 20 < color(tab, point + Point { y: 16.0 }).g
}

test "after a night, the diary tells who moved, and the tank shows it" {
  tab = open_tank()
  wait(20s)
  expect tab.count(css(".diary")) == 0
  tab.click("Let night fall")
  wait(800ms)
  expect has_burrow(tab, at(12, 6)) and not has_burrow(tab, at(12, 8))
  wait(8s)

  // Frighten them, so that the holes show.
  point_at(tab, at(12, 3))
  wait(1s)
  expect has_burrow(tab, at(12, 8)) and not has_burrow(tab, at(12, 6))
  expect day(tab) == "Day 2" and tally(tab, "out") == "0 of 8 out"
  expect tab.texts(css(".diary li")) == [
    "Noodle and Spigot began courting.",
    "Noodle edged closer to its mate.",
    "Wicket moved to have more room.",
    "Pickle moved to find more food.",
    "Spigot edged closer to its mate.",
    "Fennel moved to find more food.",
    "Udon drifted in and dug a burrow.",
  ]
}

test "the night is dark, and can't be started twice or dug in" {
  tab = open_tank()
  tab.click("Heap")
  tab.double_click("Let night fall")
  expect tab.is_disabled("Let night fall")
  point_at(tab, at(3, 10))
  tab.pointer_down()
  wait(2s)
  expect color(tab, at(2, 1)).r < 70 and tally(tab, "out").starts_with("0 of")
  wait(6s)
  expect color(tab, at(2, 1)).r > 130 and day(tab) == "Day 2"
  expect color(tab, at(3, 10) - Point { y: 80.0 }).r < 90
}

test "a patient visit and a night bring the first stage, and the hints lead the way" {
  tab = open_tank()
  expect tab.texts(css(".progress h2")) == ["Bare sand"]
  expect tab.texts(css(".progress .gauge")) == ["Content 4 of 6", "Trust 0 of 10%"]
  expect tab.has_text(css(".hint"), "Reach into the tank")
  point_at(tab, at(10, 9))
  wait(1s)
  expect tab.has_text(css(".hint"), "They're hiding")
  wait(22s)
  expect tab.has_text(css(".hint"), "Many are underfed")
  pass_night(tab)

  // Seven eels have 15 each, and the newcomer has 7.
  expect tab.texts(css(".progress h2")) == ["A few wary heads"]
  expect tab.texts(css(".progress .gauge")) == ["Content 7 of 10", "Trust 14 of 35%"]
}
