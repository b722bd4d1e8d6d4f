import random
import test_tabs { BrowserTab, css, wait }
import ./rules/samples { highest_site, site, third_day }
import ./rules/seabed { Column, Sand, Site, Spot }
import ./screens {
  Means, at, click_at, color, current_label, glass, on_screen, open_saved, open_tank, point_at,
  stored_colony, tally, touch,
}

with test_tabs

// Whether sand hides the blue water beyond the back of the bed, where a dune at (3, 10) would be.
fn has_dune(tab: BrowserTab) -> Bool { color(tab, at(3, 10) - Point { y: 80.0 }).r > 90 }

test "holding Heap raises a dune, and holding Scoop takes it away" {
  set_time_limit(120s)
  tab = open_tank()
  expect not has_dune(tab)
  tab.click("Heap")
  point_at(tab, at(3, 10))
  tab.pointer_down()
  wait(2s)
  tab.pointer_up()
  tab.click("Scoop")
  wait(400ms)
  expect has_dune(tab)

  point_at(tab, at(3, 10) - Point { y: 140.0 })
  tab.pointer_down()
  wait(2s)
  tab.pointer_up()
  tab.click("Visit")
  wait(400ms)
  expect not has_dune(tab)
}

test "an eel rides up on a dune, and feeds there above its neighbor's wake" {
  set_time_limit(120s)
  tab = open_tank()
  tab.click("Heap")
  point_at(tab, at(15, 7))
  tab.pointer_down()
  wait(600ms)
  tab.pointer_up()
  expect tally(tab, "content") == "5 content"
}

test "heaping stops when a touch is interrupted" {
  set_time_limit(120s)
  tab = open_tank()
  tab.click("Heap")
  touch(tab, at(3, 10))
  tab.cancel_touch()
  point_at(tab, at(3, 10))
  wait(2s)
  tab.hover(css("h1"))
  wait(400ms)
  expect not has_dune(tab)
}

test "dragging with Aim points the current, and a click or a later move doesn't" {
  set_time_limit(120s)
  tab = open_tank()
  tab.click("Aim")
  point_at(tab, at(10, 2))
  tab.pointer_down()
  point_at(tab, at(10, 8))
  tab.pointer_up()
  expect current_label(tab) == "Current, to the back"
  click_at(tab, at(2, 8))
  expect current_label(tab) == "Current, to the back"

  // Nobody is in a wake now, so only the two who are side by side are unhappy.
  expect tally(tab, "content") == "5 content"
}

test "the keys move the hand and dig, and digging stops when Space is let go or the focus leaves" {
  set_time_limit(120s)
  tab = open_tank()
  tab.press("h")
  expect tab.attribute("Heap", "aria-pressed") == "true"
  tab.focus(glass())
  for _ in 0..20 { tab.press("left") }
  tab.key_down("space")
  wait(400ms)
  if each(true, false) { tab.key_up("space") } else { tab.focus("Visit") }
  sand = stored_colony(tab).sand
  expect sand.height(Site { column: 6, row: 6 }) > 100
  expect sand.height(Site { column: 10, row: 6 }) == 60
  wait(2s)
  expect stored_colony(tab).sand == sand
}

fn is_hand_in(tab: BrowserTab) -> Bool { tab.count(css("canvas.reaching")) == 1 }

// A page test can't hold the right button down, but any press that digs does so at once.
test "Ctrl with an arrow puts no hand in the water, and the right button doesn't dig" {
  set_time_limit(120s)
  tab = open_saved(third_day([site(2, 2)]))
  tab.click("Heap")
  tab.press_in(glass(), "ctrl+left")
  expect not is_hand_in(tab)
  tab.press("left")
  expect is_hand_in(tab)
  point_at(tab, at(10, 5))
  tab.right_click(glass())
  wait(1s)
  expect stored_colony(tab).sand == Sand.level()
}

test "Escape takes the hand out and ends its stroke, and so does the window losing the focus" {
  set_time_limit(120s)
  tab = open_saved(third_day([site(2, 2)]))
  tab.click("Heap")
  tab.focus(glass())
  tab.key_down("space")
  wait(500ms)
  expect is_hand_in(tab)
  if each(true, false) {
    tab.press("escape")
  } else {
    tab.hide()
    tab.show()
  }

  sand = stored_colony(tab).sand
  expect not is_hand_in(tab) and 100 < sand.height(highest_site(sand)) < 240
  wait(2s)
  expect stored_colony(tab).sand == sand

  // A hand that comes back doesn't go on digging.
  tab.press_in(glass(), "left")
  wait(400ms)
  expect is_hand_in(tab) and stored_colony(tab).sand == sand
}

// Holds the button for two seconds, while the mouse wobbles sideways by one pixel.
fn hold_trembling(tab: BrowserTab, point: Point) {
  pixel = on_screen(tab, point)
  tab.point_at(glass(), pixel.x, pixel.y)
  tab.pointer_down()
  for i in 1..=10 {
    wait(200ms)
    tab.point_at(glass(), pixel.x + F64(i % 2), pixel.y)
  }

  tab.pointer_up()
}

fn heights_in(sand: Sand, column: Column) -> List<Int> {
  List.filled_by(seabed.rows, row => sand.height(site(column, row)))
}

test "a trembling mouse heaps where it was pressed" {
  set_time_limit(120s)
  tab = open_tank()
  tab.click("Heap")
  hold_trembling(tab, at(10, 9))
  sand = stored_colony(tab).sand
  expect highest_site(sand) == site(10, 9)
  expect heights_in(sand, 10)[..4] == [60, 60, 60, 60]
}

test "a trembling mouse scoops where it was pressed" {
  set_time_limit(120s)
  tab = open_tank()
  tab.click("Scoop")
  hold_trembling(tab, at(10, 5))
  heights = heights_in(stored_colony(tab).sand, 10)
  expect heights[5] < heights[4] and heights[5] < heights[6] and heights.min() == heights[5]
}

test "a bank that's dragged along the back stays at the back" {
  set_time_limit(120s)
  tab = open_tank()
  tab.set_frame_rate(10)
  tab.click("Heap")
  point_at(tab, at(4, 9))
  tab.pointer_down()
  for i in 1..=40 {
    wait(100ms)
    point_at(tab, at(4, 9) + (at(16, 9) - at(4, 9)) * (F64(i) / 40.0))
  }

  tab.pointer_up()
  for column in 5..=15 {
    heights = heights_in(stored_colony(tab).sand, column)
    expect heights[9] > heights[8] and heights[9] > heights[10] and heights.max() == heights[9]
  }
}

// Takes the hand to a point that's one press of an arrow key away.
fn Means.step(self, tab: BrowserTab, to: Point, key: Str, direction: Point) {
  match self {
    :mouse => point_at(tab, to)
    :finger => {
      pixel = on_screen(tab, to) + direction * fingertip.tremor
      tab.finger_move(glass(), pixel.x, pixel.y)
    }
    :keys => tab.press(key)
  }
}

// Whether a few beats of digging at one spot turn the first sand into the second.
fn was_dug_at(spot: Spot, tool: Tool, before: Sand, after: Sand) -> Bool {
  var sand = copy before
  for _ in 0..4 {
    if tool == :heap { sand.heap(spot) } else { sand.scoop(spot) }
    if sand == after { return true }
  }

  false
}

const arrows = [
  ("left", Point { x: -1.0 }),
  ("right", Point { x: 1.0 }),
  ("up", Point { y: -1.0 }),
  ("down", Point { y: 1.0 }),
]

// The strokes start close together, so that each lands on what the others have dug.
test "every stroke digs where the hand falls on the sand as it was at that stroke's press" {
  set_time_limit(180s)
  means = each(Means.mouse, Means.finger, Means.keys)
  var rng = random.new(u64(Int(means)))
  tab = open_saved(samples.well_kept(0))
  for tool in [Tool.heap, Tool.heap, Tool.scoop, Tool.heap, Tool.scoop, Tool.scoop] {
    tab.click(tool.label)
    var point = Point { x: 470.0 + 60.0 * rng.float(), y: 300.0 + 60.0 * rng.float() }
    (key, direction) = arrows[rng.below(arrows.size)]
    at_press = stored_colony(tab).sand
    means.press(tab, point)
    expect was_dug_at(camera.spot_at(at_press, point), tool, at_press, stored_colony(tab).sand)
    for _ in 0..4 {
      before = stored_colony(tab).sand
      point += direction * key_step
      means.step(tab, point, key, direction)
      wait(200ms)
      expect was_dug_at(camera.spot_at(at_press, point), tool, before, stored_colony(tab).sand)
    }

    means.release(tab)
  }
}

test "a press of Space in the middle of a stroke goes by the sand as it then is" {
  set_time_limit(120s)
  tab = open_saved(samples.well_kept(0))
  tab.click("Heap")
  point = at(10, 5) + Point { y: 1.0 }
  Means.mouse.press(tab, point)
  wait(600ms)
  before = stored_colony(tab).sand
  tab.key_down("space")
  expect camera.spot_at(before, point).y < 400
  expect was_dug_at(camera.spot_at(before, point), :heap, before, stored_colony(tab).sand)
}
