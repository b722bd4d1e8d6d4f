// How the eels on the page take a visit: their alarm, their trust and their meals.
import test_tabs { BrowserTab, css, wait }
import ./picture/camera { Point }
import ./picture/flashes
import ./rules/colony { Colony }
import ./rules/samples { colony_at, raise_dune, site }
import ./screens {
  at, click_at, color, open_saved, open_tank, point_at, shows_orange, stage_shown, stored_colony,
  tally,
}

with test_tabs

test "the tank empties at the first movement, and fills again while the hand keeps still" {
  set_time_limit(120s)
  tab = open_tank()
  expect tally(tab, "out") == "7 of 7 out" and tally(tab, "content") == "4 content"
  point_at(tab, at(10, 9))
  wait(1s)
  expect tally(tab, "out") == "0 of 7 out" and tally(tab, "trust") == "0% trust"
  expect not shows_orange(tab, at(10, 2))

  // The eel at column 11, row 6 is 316 away, which is just far enough. All are within 750.
  wait(22s)
  expect tally(tab, "out") == "7 of 7 out" and tally(tab, "trust") == "15% trust"
}

test "a well kept colony is a meadow that stays out when the hand comes in" {
  set_time_limit(120s)
  tab = open_saved(samples.well_kept(12))
  wait(4s)
  expect stage_shown(tab) == "A waving meadow" and tab.count(css(".toast")) == 0
  all_out = tally(tab, "out")
  point_at(tab, at(10, 5))
  wait(1s)
  expect tally(tab, "out") == all_out and not all_out.starts_with("0 ")
}

test "a gold ring fills round an eel that the hand keeps company, and not round a distant one" {
  set_time_limit(120s)
  tab = open_tank()
  point_at(tab, at(2, 3))
  wait(10s)
  near = color(tab, at(7, 3) + Point { x: -24.0, y: 1.0 })
  far = color(tab, at(14, 4) + Point { x: -23.0, y: 1.0 })
  expect near.r > near.b + 120 and far.r < far.b + 20
}

test "digging frightens eels that would stay out for a still hand" {
  set_time_limit(120s)
  tab = open_saved(colony_at([site(8, 3), site(8, 6)], trust: 60))
  tab.click("Scoop")
  point_at(tab, at(11, 5))
  wait(3s)
  expect tally(tab, "out") == "2 of 2 out"
  tab.pointer_down()
  wait(1s)
  expect tally(tab, "out") == "0 of 2 out"
}

test "a red line runs to an eel that saw its neighbor bolt, and not to one behind a dune" {
  set_time_limit(120s)
  var tank = colony_at([site(7, 2), site(12, 2), site(12, 7)])
  is_walled = each(false, true)
  if is_walled { raise_dune(edit tank, site(12, 4), handfuls: 9) }
  tab = open_saved(tank)
  wait(4s)
  expect tally(tab, "out") == "3 of 3 out"

  // The splash is felt only by the first eel, which can't see the third.
  tab.set_frame_rate(10)
  point_at(tab, at(0, 2))
  wait(400ms)
  expect tally(tab, "out") == if is_walled { "1 of 3 out" } else { "0 of 3 out" }
  expect shows_warning(tab, tank, 0, 1) and not shows_warning(tab, tank, 0, 2)
  expect shows_warning(tab, tank, 1, 2) == not is_walled
}

// Whether it's red a third of the way from one eel's eyes to another's, and two thirds too.
fn shows_warning(tab: BrowserTab, tank: Colony, from: Int, to: Int) -> Bool {
  (start, end) = (flashes.eyes(tank, from), flashes.eyes(tank, to))
  [1.0, 2.0].all(thirds => {
    shade = color(tab, start + (end - start) * (thirds / 3.0))
    shade.r > shade.g + 45
  })
}

test "a trusting eel goes down with its mate, comes up alone, and stays up" {
  set_time_limit(120s)
  tab = open_saved(samples.wary_and_trusting(earned: 80, today: 15))
  wait(4s)
  expect tally(tab, "out") == "2 of 2 out"
  point_at(tab, at(10, 4))
  wait(1s)
  expect tally(tab, "out") == "0 of 2 out"
  expect stored_colony(tab).eels.map(one => one.trust.level()) == [40, 93]
  wait(2600ms)
  expect tally(tab, "out") == "0 of 2 out"
  wait(800ms)
  expect tally(tab, "out") == "1 of 2 out"
  wait(5s)
  expect tally(tab, "out") == "1 of 2 out"
  tab.hover(css("h1"))
  wait(2s)
  expect tally(tab, "out") == "2 of 2 out"
}

test "a red line runs to a trusting eel from its mate, and not from a stranger" {
  set_time_limit(120s)
  var tank = samples.colony_of([(site(10, 5), 100), (site(13, 7), 40)])
  are_mates = each(true, false)
  if are_mates { tank.pair(0, 1) }
  tab = open_saved(tank)
  wait(4s)
  tab.set_frame_rate(10)
  point_at(tab, at(13, 6))
  wait(400ms)
  expect tally(tab, "out") == if are_mates { "0 of 2 out" } else { "1 of 2 out" }
  expect shows_warning(tab, tank, 1, 0) == are_mates
}

fn meals_eaten(tab: BrowserTab) -> List<Int> { stored_colony(tab).eels.map(one => one.meals) }

test "reloading brings no meal to an eel in another's wake" {
  set_time_limit(180s)
  tab = open_saved(colony_at([site(2, 5), site(7, 5)]))
  for load in 0..3 {
    if load > 0 { tab.reload() }
    tab.set_frame_rate(5)
    wait(20s)
    expect meals_eaten(tab) == [3, 0]
  }

  click_at(tab, at(7, 5))
  expect tab.texts(css(".resident .gauge"))
    == ["Room enough", "Food 0%", "Lookout in sight", "Eaten 0 of 3", "Trust 0%"]
}

test "an eel in another's wake eats while a resting hand keeps that one in its burrow" {
  set_time_limit(180s)
  tab = open_saved(colony_at([site(2, 5), site(7, 5)]))
  point_at(tab, at(1, 5))
  wait(1m)
  expect meals_eaten(tab) == [0, 3]
}
