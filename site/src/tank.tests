import test_tabs { BrowserTab, css, wait }
import ./rules/samples { colony_at, raise_dune, site }
import ./rules/seabed
import ./screens {
  at, card, click_at, color, day, open_saved, open_tank, point_at, shows_hole, stored_colony, tally,
}

with test_tabs

test "starting over asks first, and works in the middle of a night" {
  set_time_limit(120s)
  var large = colony_at(seabed.all_sites[..12], trust: 50)
  raise_dune(edit large, site(5, 5))
  tab = open_saved(large)
  tab.click("Start over")
  tab.click("Cancel")
  expect tally(tab, "trust") == "50% trust"

  tab.click("Roll call")
  tab.click("Marzipan")
  tab.click("Let night fall")
  wait(2s)
  tab.click("Start over")
  tab.click("Start a new tank")
  wait(5s)
  expect day(tab) == "Day 1" and tally(tab, "out") == "7 of 7 out"
  expect tab.count(css(".diary")) == 0 and card(tab) == "The residents"
  tab.reload()
  expect tally(tab, "trust") == "0% trust"
}

test "an eel that moves in the night is drawn only at its new burrow, and leaves a pale patch" {
  set_time_limit(120s)
  tab = open_saved(colony_at([site(2, 2), site(11, 5)]))
  tab.click("Clear")
  wait(200ms)
  expect shows_hole(tab, at(2, 2))
  tab.click("Let night fall")

  // By now it's light again.
  wait(5400ms)
  new = stored_colony(tab).eels[0].site
  expect shows_hole(tab, at(new.column, new.row)) and not shows_hole(tab, at(2, 2))
  expect color(tab, at(2, 2)).r > color(tab, at(2, 2) - Point { x: 20.0 }).r + 25
}

fn meals(tab: BrowserTab) -> List<Int> { stored_colony(tab).eels.map(one => one.meals) }

test "reloading brings no meal to an eel in another's wake" {
  set_time_limit(180s)
  tab = open_saved(colony_at([site(2, 5), site(7, 5)]))
  for load in 0..3 {
    if load > 0 { tab.reload() }
    tab.set_frame_rate(5)
    wait(20s)
    expect meals(tab) == [3, 0]
  }

  click_at(tab, at(7, 5))
  expect tab.texts(css(".resident .gauge"))
    == ["Room enough", "Food 0%", "Lookout in sight", "Eaten 0 of 3", "Trust 0%"]
}

test "an eel in another's wake eats while a resting hand keeps that one in its burrow" {
  set_time_limit(180s)
  tab = open_saved(colony_at([site(2, 5), site(7, 5)]))
  point_at(tab, at(1, 5))
  wait(1m)
  expect meals(tab) == [0, 3]
}

test "the night is dark, and can't be started twice or dug in" {
  set_time_limit(120s)
  tab = open_tank()
  tab.click("Heap")
  tab.double_click("Let night fall")
  expect tab.is_disabled("Let night fall")
  point_at(tab, at(3, 10))
  tab.pointer_down()
  wait(2s)
  expect color(tab, at(2, 1)).r < 70 and tally(tab, "out").starts_with("0 of")
  wait(6s)
  expect color(tab, at(2, 1)).r > 130 and day(tab) == "Day 2"
  expect color(tab, at(3, 10) - Point { y: 80.0 }).r < 90
}
