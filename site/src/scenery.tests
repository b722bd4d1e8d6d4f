// The water, the sand and the burrows, as the canvas shows them.
import test_tabs { BrowserTab, css, open_tab, wait }
import ./picture/camera { Point }
import ./rules/samples { colony_at, site }
import ./screens { at, color, open_saved, point_at, shows_hole, shows_orange, stored_colony }

with test_tabs

test "the tank has blue water above and pale sand below" {
  set_time_limit(120s)
  tab = open_tab("/")
  wait(100ms)
  expect tab.texts(css("h1")) == ["A Lawn of Eels"]
  water = tab.color_at(css("canvas"), 900.0, 40.0)
  sand = tab.color_at(css("canvas"), 460.0, 580.0)
  expect water.b > water.r + 60 and sand.r > sand.b + 20
}

// Whether sand shows at a point, and not the blue of the water behind it.
fn shows_sand(tab: BrowserTab, point: Point) -> Bool {
  shade = color(tab, point)
  shade.r > 60 and shade.b < shade.r + 60
}

test "a dune near the front is sand from its top to the bottom of the picture, after a reload too" {
  set_time_limit(120s)
  top = each(site(10, 1), site(3, 3), site(17, 0))
  tab = open_saved(colony_at([site(10, 10)]))
  tab.click("Heap")
  point_at(tab, at(top.column, top.row))
  tab.pointer_down()
  wait(2s)
  tab.pointer_up()
  tab.hover(css("h1"))
  peak = camera.above(stored_colony(tab).sand, top.spot())
  for is_reloaded in [false, true] {
    if is_reloaded { tab.reload() }
    wait(200ms)
    for i in 1..=12 {
      expect shows_sand(tab, Point { x: peak.x, y: camera.mix(peak.y, 638.0, F64(i) / 12.0) })
    }
  }
}

test "the eels rise from their own burrows" {
  set_time_limit(120s)
  tab = open_tab("/")
  wait(100ms)
  expect not shows_orange(tab, at(10, 2))
  tab.set_frame_rate(5)
  wait(4s)
  expect shows_orange(tab, at(10, 2)) and shows_orange(tab, at(14, 4))
  expect not shows_orange(tab, at(9, 2))
}

test "an eel that moves in the night is drawn only at its new burrow, and leaves a pale patch" {
  set_time_limit(120s)
  tab = open_saved(colony_at([site(2, 2), site(11, 5)]))
  tab.click("Clear")
  wait(200ms)
  expect shows_hole(tab, at(2, 2))
  tab.click("Let night fall")

  // By now it's light again.
  wait(5400ms)
  new = stored_colony(tab).eels[0].site
  expect shows_hole(tab, at(new.column, new.row)) and not shows_hole(tab, at(2, 2))
  expect color(tab, at(2, 2)).r > color(tab, at(2, 2) - Point { x: 20.0 }).r + 25
}
