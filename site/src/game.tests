import test_tabs { css, wait }
import ./rules/samples { colony_at, feed_everyone, raise_dune, site, third_day }
import ./rules/seabed
import ./screens { at, card, color, day, open_saved, open_tank, point_at, stage_shown, tally }

with test_tabs

test "starting over asks first, and works in the middle of a night" {
  set_time_limit(120s)
  var large = colony_at(seabed.all_sites[..12], trust: 50)
  raise_dune(edit large, site(5, 5))
  tab = open_saved(large)
  tab.click("Start over")
  tab.click("Cancel")
  expect tally(tab, "trust") == "50% trust"

  tab.click("Roll call")
  tab.click("Marzipan")
  tab.click("Let night fall")
  wait(2s)
  tab.click("Start over")
  tab.click("Start a new tank")
  wait(5s)
  expect day(tab) == "Day 1" and tally(tab, "out") == "7 of 7 out"
  expect tab.count(css(".diary")) == 0 and card(tab) == "The residents"
  tab.reload()
  expect tally(tab, "trust") == "0% trust"
}

test "the night is dark, and can't be started twice or dug in" {
  set_time_limit(120s)
  tab = open_tank()
  tab.click("Heap")
  tab.double_click("Let night fall")
  expect tab.is_disabled("Let night fall")
  point_at(tab, at(3, 10))
  tab.pointer_down()
  wait(2s)
  expect color(tab, at(2, 1)).r < 70 and tally(tab, "out").starts_with("0 of")
  wait(6s)
  expect color(tab, at(2, 1)).r > 130 and day(tab) == "Day 2"
  expect color(tab, at(3, 10) - Point { y: 80.0 }).r < 90
}

test "a stage is announced when it's first reached, and not when it's regained" {
  set_time_limit(120s)
  var wary = third_day(List.filled_by(6, i => site(2 + 2 * i, 4)), trust: 10)
  wary.flow.strength = :brisk
  feed_everyone(edit wary)
  tab = open_saved(wary)
  expect stage_shown(tab) == "Bare sand"
  tab.click("Gentle")
  expect tab.is_visible("Your tank has become a few wary heads.") and tab.count(css(".toast")) == 1
  tab.click("Dismiss")
  tab.click("Brisk")
  expect stage_shown(tab) == "Bare sand"
  tab.click("Gentle")
  wait(1s)
  expect stage_shown(tab) == "A few wary heads" and tab.count(css(".toast")) == 0
}
