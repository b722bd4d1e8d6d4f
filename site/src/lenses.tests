import test_tabs { BrowserTab, wait }
import ./picture/camera { Point }
import ./screens { at, color, open_tank }

with test_tabs

// The food map's red, which an underfed eel's tag is close to.
fn shows_want(tab: BrowserTab, point: Point) -> Bool {
  color(tab, point).r > color(tab, point).g + 40
}

fn shows_food(tab: BrowserTab, point: Point) -> Bool {
  color(tab, point).g > color(tab, point).r + 60
}

fn shows_sight_line(tab: BrowserTab, point: Point) -> Bool {
  color(tab, point).b > color(tab, point).r + 40
}

fn click_and_look(tab: BrowserTab, button: Str) {
  tab.click(button)
  wait(200ms)
}

test "the food map shows the wakes, and follows the current" {
  set_time_limit(120s)
  tab = open_tank()
  click_and_look(tab, "Food")
  expect shows_want(tab, at(18, 2)) and shows_food(tab, at(2, 2)) and shows_food(tab, at(18, 0))
  for _ in 0..8 { click_and_look(tab, "Turn the current clockwise") }
  expect shows_food(tab, at(18, 2)) and shows_want(tab, at(2, 2))
}

fn between(a: Point, b: Point) -> Point { (a + b) / 2.0 }

fn eyes(column: F64, row: F64) -> Point { camera.project(column * 100.0, row * 100.0, 170.0) }

test "a sight line joins eels that are in range, and no others" {
  set_time_limit(120s)
  tab = open_tank()
  near = between(eyes(7.0, 3.0), eyes(10.0, 2.0))
  expect not shows_sight_line(tab, near)
  click_and_look(tab, "Sight")
  expect shows_sight_line(tab, near)
  expect not shows_sight_line(tab, between(eyes(5.0, 7.0), eyes(11.0, 6.0)))
}

// A tag is partly lettering, so this looks for its paper at several points beside the burrow.
fn is_tagged(tab: BrowserTab, burrow: Point) -> Bool {
  offsets = [30.0, 36.0, 42.0, 48.0, 54.0, 60.0, 66.0, 72.0]
  offsets.count(x => shows_want(tab, burrow + Point { x })) >= 2
}

test "an unhappy eel has a tag until the view is cleared, and a content one has none" {
  set_time_limit(120s)
  tab = open_tank()
  expect is_tagged(tab, at(15, 7)) and not is_tagged(tab, at(7, 3))
  click_and_look(tab, "Clear")
  expect not is_tagged(tab, at(15, 7))
}
