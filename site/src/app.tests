import test_tabs { BrowserTab, css, open_tab, wait }
import ./picture/camera { Point }
import ./picture/flashes
import ./rules/colony { Colony }
import ./rules/samples { colony_at, raise_dune, site }
import ./screens {
  at, color, glass, open_saved, open_tank, point_at, shows_orange, stored_colony, tally,
}

with test_tabs

test "the tank has blue water above and pale sand below" {
  set_time_limit(120s)
  tab = open_tab("/")
  wait(100ms)
  expect tab.texts(css("h1")) == ["A Lawn of Eels"]
  water = tab.color_at(css("canvas"), 900.0, 40.0)
  sand = tab.color_at(css("canvas"), 460.0, 580.0)
  expect water.b > water.r + 60 and sand.r > sand.b + 20
}

// Whether sand shows at a point, and not the blue of the water behind it.
fn shows_sand(tab: BrowserTab, point: Point) -> Bool {
  shade = color(tab, point)
  shade.r > 60 and shade.b < shade.r + 60
}

test "a dune near the front is sand from its top to the bottom of the picture, after a reload too" {
  set_time_limit(120s)
  top = each(site(10, 1), site(3, 3), site(17, 0))
  tab = open_saved(colony_at([site(10, 10)]))
  tab.click("Heap")
  point_at(tab, at(top.column, top.row))
  tab.pointer_down()
  wait(2s)
  tab.pointer_up()
  tab.hover(css("h1"))
  peak = camera.above(stored_colony(tab).sand, top.spot())
  for is_reloaded in [false, true] {
    if is_reloaded { tab.reload() }
    wait(200ms)
    for i in 1..=12 {
      expect shows_sand(tab, Point { x: peak.x, y: camera.mix(peak.y, 638.0, F64(i) / 12.0) })
    }
  }
}

test "the eels rise from their own burrows" {
  set_time_limit(120s)
  tab = open_tab("/")
  wait(100ms)
  expect not shows_orange(tab, at(10, 2))
  tab.set_frame_rate(5)
  wait(4s)
  expect shows_orange(tab, at(10, 2)) and shows_orange(tab, at(14, 4))
  expect not shows_orange(tab, at(9, 2))
}

test "the tank empties at the first movement, and fills again while the hand keeps still" {
  set_time_limit(120s)
  tab = open_tank()
  expect tally(tab, "out") == "7 of 7 out" and tally(tab, "content") == "4 content"
  point_at(tab, at(10, 9))
  wait(1s)
  expect tally(tab, "out") == "0 of 7 out" and tally(tab, "trust") == "0% trust"
  expect not shows_orange(tab, at(10, 2))

  // The eel at column 11, row 6 is 316 away, which is just far enough. All are within 750.
  wait(22s)
  expect tally(tab, "out") == "7 of 7 out" and tally(tab, "trust") == "15% trust"
}

test "a well kept colony is a meadow that stays out when the hand comes in" {
  set_time_limit(120s)
  tab = open_saved(samples.well_kept(12))
  wait(4s)
  expect tab.texts(css(".progress h2")) == ["A waving meadow"] and tab.count(css(".toast")) == 0
  all_out = tally(tab, "out")
  point_at(tab, at(10, 5))
  wait(1s)
  expect tally(tab, "out") == all_out and not all_out.starts_with("0 ")
}

test "nothing that's clicked or typed at random breaks the page" {
  set_time_limit(180s)
  tab = open_tank()
  tab.run_random_steps(40)
  expect tab.count(glass()) == 1
}

test "a gold ring fills round an eel that the hand keeps company, and not round a distant one" {
  set_time_limit(120s)
  tab = open_tank()
  point_at(tab, at(2, 3))
  wait(10s)
  near = color(tab, at(7, 3) + Point { x: -24.0, y: 1.0 })
  far = color(tab, at(14, 4) + Point { x: -23.0, y: 1.0 })
  expect near.r > near.b + 120 and far.r < far.b + 20
}

test "a red line runs to an eel that saw its neighbor bolt, and not to one behind a dune" {
  set_time_limit(120s)
  var tank = colony_at([site(7, 2), site(12, 2), site(12, 7)])
  is_walled = each(false, true)
  if is_walled { raise_dune(edit tank, site(12, 4), strokes: 9) }
  tab = open_saved(tank)
  wait(4s)
  expect tally(tab, "out") == "3 of 3 out"

  // The splash is felt only by the first eel, which can't see the third.
  tab.set_frame_rate(10)
  point_at(tab, at(0, 2))
  wait(400ms)
  expect tally(tab, "out") == if is_walled { "1 of 3 out" } else { "0 of 3 out" }
  expect shows_warning(tab, tank, 0, 1) and not shows_warning(tab, tank, 0, 2)
  expect shows_warning(tab, tank, 1, 2) == not is_walled
}

// Whether it's red a third of the way from one eel's eyes to another's, and two thirds too.
fn shows_warning(tab: BrowserTab, tank: Colony, from: Int, to: Int) -> Bool {
  (start, end) = (flashes.eyes(tank, from), flashes.eyes(tank, to))
  [1.0, 2.0].all(thirds => {
    shade = color(tab, start + (end - start) * (thirds / 3.0))
    shade.r > shade.g + 45
  })
}

test "a trusting eel goes down with its mate, comes up alone, and stays up" {
  set_time_limit(120s)
  tab = open_saved(samples.wary_and_trusting(earned: 80, today: 15))
  wait(4s)
  expect tally(tab, "out") == "2 of 2 out"
  point_at(tab, at(10, 4))
  wait(1s)
  expect tally(tab, "out") == "0 of 2 out"
  expect stored_colony(tab).eels.map(one => one.trust.level()) == [40, 93]
  wait(2600ms)
  expect tally(tab, "out") == "0 of 2 out"
  wait(800ms)
  expect tally(tab, "out") == "1 of 2 out"
  wait(5s)
  expect tally(tab, "out") == "1 of 2 out"
  tab.hover(css("h1"))
  wait(2s)
  expect tally(tab, "out") == "2 of 2 out"
}

test "a red line runs to a trusting eel from its mate, and not from a stranger" {
  set_time_limit(120s)
  var tank = samples.colony_of([(site(10, 5), 100), (site(13, 7), 40)])
  are_mates = each(true, false)
  if are_mates { tank.pair(0, 1) }
  tab = open_saved(tank)
  wait(4s)
  tab.set_frame_rate(10)
  point_at(tab, at(13, 6))
  wait(400ms)
  expect tally(tab, "out") == if are_mates { "0 of 2 out" } else { "1 of 2 out" }
  expect shows_warning(tab, tank, 1, 0) == are_mates
}

test "Guide says that mates duck together" {
  set_time_limit(120s)
  tab = open_tab("/")
  tab.click("Guide")
  expect tab.has_text(
    css(".guide"),
    "day's trust. An eel that sees its mate bolt follows it down, however much it trusts you.",
  )
}
