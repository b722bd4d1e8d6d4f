// A hand that keeps still is still, whatever the rest of the page does.
import json
import test_tabs { BrowserTab, css, open_blank_tab, wait }
import ./picture/camera { Point }
import ./rules/colony { Colony }
import ./rules/samples { colony_at, site }
import ./screens { at, card, choose, glass, on_screen, open_saved, pass_night, store_colony, tally }

with test_tabs

fn scroll_to_end(tab: BrowserTab) { tab.scroll_by(css(".toolbar"), 0.0, 5000.0) }

// Where a point of the picture is in the window.
fn in_window(tab: BrowserTab, point: Point) -> Point {
  box = tab.bounding_box(glass())
  Point { x: box.x, y: box.y } + on_screen(tab, point)
}

// These go by the window. A step that named the tank would scroll to it, and move along with it.
fn touch_window(tab: BrowserTab, pixel: Point) {
  page = tab.bounding_box(css("body"))
  tab.finger_down(css("body"), pixel.x - page.x, pixel.y - page.y)
}

fn slide_finger(tab: BrowserTab, pixel: Point) {
  page = tab.bounding_box(css("body"))
  tab.finger_move(css("body"), pixel.x - page.x, pixel.y - page.y)
}

fn move_mouse(tab: BrowserTab, pixel: Point) {
  page = tab.bounding_box(css("body"))
  tab.point_at(css("body"), pixel.x - page.x, pixel.y - page.y)
}

test "touching the sand after scrolling down to read a card closes it, and frightens nobody" {
  set_time_limit(120s)
  var saved = colony_at(List.filled_by(9, i => site(2 + 2 * i, 4)), trust: 30)
  saved.flow.heading = 4
  samples.skip_to_day(edit saved, 3)
  samples.visit_everyone(edit saved)
  tab = open_saved(saved, width: 390, height: 844, has_touch_screen: true)
  wait(4s)
  choose(tab, "Noodle")
  scroll_to_end(tab)
  (box, pixel) = (tab.bounding_box(glass()), in_window(tab, at(11, 0)))
  expect box.y < 0.0
  touch_window(tab, pixel)
  for i in 1..=15 {
    slide_finger(tab, pixel + Point { x: F64(i % 2) })
    wait(200ms)
    expect tab.bounding_box(glass()) == box
    expect tally(tab, "out") == "9 of 9 out" and tally(tab, "trust") == "45% trust"
  }

  tab.finger_up()
  expect card(tab) == "The residents"
}

test "on a narrow phone, the header's figures grow without moving the tank under a finger" {
  set_time_limit(180s)
  var saved = colony_at(List.filled_by(11, i => site(2 * i, 2)), trust: 10)
  saved.flow.heading = 4
  samples.skip_to_day(edit saved, 12)
  tab = open_saved(saved, width: 344, height: 740, has_touch_screen: true)
  wait(4s)
  expect tally(tab, "out") == "11 of 11 out"
  (box, pixel) = (tab.bounding_box(glass()), in_window(tab, at(10, 6)))
  touch_window(tab, pixel)
  var outs = List<Int>(), trusts = List<Int>()
  for i in 1..=50 {
    slide_finger(tab, pixel + Point { x: F64(i % 2) })
    wait(400ms)
    expect tab.bounding_box(glass()) == box
    outs.push(tally(tab, "out").cut(' ').0.to_int() else panic("no count"))
    trusts.push(tally(tab, "trust").cut('%').0.to_int() else panic("no percentage"))
  }

  // They duck for the splash within a second, and from then on only come up.
  expect outs[2] < 11 and outs[2..] == outs[2..].sorted() and outs.last() == 11
  expect trusts == trusts.sorted() and trusts[49] > 10 and tally(tab, "fed") == "11 fed"
}

// Every figure in the header is as long as it gets in years of play.
fn largest() -> Colony {
  var tank = colony_at(samples.burrows(samples.overcrowded()), trust: 100)
  tank.sand = samples.overcrowded().sand
  tank.flow = samples.overcrowded().flow
  samples.skip_to_day(edit tank, 888)
  samples.feed_everyone(edit tank)
  tank
}

test "at any width, the tank is in the same place whatever the header shows, and none is cut off" {
  set_time_limit(180s)
  tab = open_saved(colony_at([site(10, 5)]), width: 320, has_touch_screen: true)
  wait(4s)
  widths = List.filled_by(16, i => 320 + 8 * i) + [480, 640, 641, 768, 960, 961, 1000, 1280]
  places = widths.map(width => {
    tab.resize(width, 800)
    tab.bounding_box(glass())
  })

  store_colony(tab, largest())
  wait(4s)
  expect tally(tab, "out") == "36 of 36 out" and tally(tab, "trust") == "100% trust"
  for i, width in widths {
    tab.resize(width, 800)
    expect tab.bounding_box(glass()) == places[i]
    expect not tab.overflows_horizontally(css("html, .tally, .tally li"))
  }
}

test "scrolled to the end, the tank stays under a finger whatever the hint and the panel show" {
  set_time_limit(180s)
  width = each(320, 430, 768, 1024)
  tab = open_saved(samples.first_evening(), width, has_touch_screen: true)
  wait(4s)

  // The page is as long as it gets, with a diary, the forecast and a card.
  pass_night(tab)
  tab.click("Tonight")
  choose(tab, "Noodle")
  wait(200ms)
  tab.resize(width, (tab.bounding_box(css("main")).height - 150.0).to_int_clamped())
  scroll_to_end(tab)
  box = tab.bounding_box(glass())
  expect box.y < 0.0
  touch_window(tab, in_window(tab, at(2, 0)))
  expect tab.bounding_box(glass()) == box
  for key in ["1", "h", "s", "a", "2", "3", "4", "5", "v"] {
    tab.press(key)
    wait(200ms)
    expect tab.bounding_box(glass()) == box
  }

  tab.press("n")
  for _ in 0..5 {
    wait(1s)
    expect tab.bounding_box(glass()) == box
  }

  store_colony(tab, colony_at([site(10, 5)]))
  tab.press("1")
  expect tab.count(css(".diary, .tonight, .resident .gauge")) == 0
  expect tab.bounding_box(glass()) == box

  // Whatever blank space that left is gone once the page is scrolled back.
  tab.finger_up()
  tab.scroll_by(css(".toolbar"), 0.0, -5000.0)
  scroll_to_end(tab)
  expect tab.bounding_box(glass()).y > box.y + 100.0
}

// A window that's wider than the page moves the tank sideways as it's resized.
test "the page shifting under a finger or a mouse doesn't move the hand, but its own movement does" {
  set_time_limit(180s)
  tab = open_saved(colony_at([site(10, 3)]), width: 1400, height: 600, has_touch_screen: true)
  wait(4s)
  is_finger = each(true, false)
  (box, pixel) = (tab.bounding_box(glass()), in_window(tab, at(10, 8)))
  if is_finger { touch_window(tab, pixel) } else { move_mouse(tab, pixel) }
  wait(8s)
  expect tally(tab, "out") == "1 of 1 out"
  tab.resize(1700, 600)
  expect tab.bounding_box(glass()).x > box.x + 100.0
  for (x, out) in [(1.0, "1 of 1 out"), (0.0, "1 of 1 out"), (80.0, "0 of 1 out")] {
    if is_finger {
      slide_finger(tab, pixel + Point { x })
    } else {
      move_mouse(tab, pixel + Point { x })
    }

    wait(400ms)
    expect tally(tab, "out") == out
  }
}
