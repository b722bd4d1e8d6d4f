import test_tabs { BrowserTab, css, wait }
import ./screens { at, click_at, color, open_tank, point_at, tally, touch }

with test_tabs

fn bearing(tab: BrowserTab) -> Text { tab.texts(css("legend"))[1] }

// Whether sand hides the blue water beyond the back of the bed, where a dune at (3, 10) would be.
fn has_dune(tab: BrowserTab) -> Bool { color(tab, at(3, 10) - Point { y: 80.0 }).r > 90 }

test "holding Heap raises a dune, and holding Scoop takes it away" {
  set_time_limit(120s)
  tab = open_tank()
  expect not has_dune(tab)
  tab.click("Heap")
  point_at(tab, at(3, 10))
  tab.pointer_down()
  wait(2s)
  tab.pointer_up()
  tab.click("Scoop")
  wait(400ms)
  expect has_dune(tab)

  point_at(tab, at(3, 10) - Point { y: 140.0 })
  tab.pointer_down()
  wait(2s)
  tab.pointer_up()
  tab.click("Visit")
  wait(400ms)
  expect not has_dune(tab)
}

test "an eel rides up on a dune, and feeds there above its neighbor's wake" {
  set_time_limit(120s)
  tab = open_tank()
  tab.click("Heap")
  point_at(tab, at(15, 7))
  tab.pointer_down()
  wait(600ms)
  tab.pointer_up()
  expect tally(tab, "content") == "5 content"
}

test "heaping stops when a touch is interrupted" {
  set_time_limit(120s)
  tab = open_tank()
  tab.click("Heap")
  touch(tab, at(3, 10))
  tab.cancel_touch()
  point_at(tab, at(3, 10))
  wait(2s)
  tab.hover(css("h1"))
  wait(400ms)
  expect not has_dune(tab)
}

test "dragging with Aim points the current, and a click or a later move doesn't" {
  set_time_limit(120s)
  tab = open_tank()
  tab.click("Aim")
  point_at(tab, at(10, 2))
  tab.pointer_down()
  point_at(tab, at(10, 8))
  tab.pointer_up()
  expect bearing(tab) == "Current, to the back"
  click_at(tab, at(2, 8))
  expect bearing(tab) == "Current, to the back"

  // Nobody is in a wake now, so only the two who are side by side are unhappy.
  expect tally(tab, "content") == "5 content"
}

test "the buttons turn the current, and set its strength" {
  set_time_limit(120s)
  tab = open_tank()
  tab.click("Turn the current clockwise")
  expect bearing(tab) == "Current, to the front right"
  for _ in 0..5 { tab.click("Turn the current counterclockwise") }
  expect bearing(tab) == "Current, to the back"

  tab.click("Lazy")
  expect tab.attribute("Lazy", "aria-pressed") == "true"
  expect tab.attribute("Gentle", "aria-pressed") == "false"
}
