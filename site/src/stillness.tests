// A hand that keeps still is still, whatever the rest of the page does.
import json
import test_tabs { BoundingBox, BrowserTab, css, open_blank_tab, wait }
import ./picture/camera { Point }
import ./rules/colony { Colony }
import ./rules/samples { colony_at, site }
import ./screens { at, choose, glass, on_screen, tally, touch }

with test_tabs

fn open_on_phone(saved: Colony, width: Int, height: Int) -> BrowserTab {
  tab = open_blank_tab()
  tab.add_touch_screen()
  tab.resize(width, height)
  tab.store(:local, "colony", json.encode(saved))
  tab.visit("/")
  tab.set_frame_rate(5)
  wait(4s)
  tab
}

fn scroll_to_end(tab: BrowserTab) { tab.scroll_by(css(".toolbar"), 0.0, 5000.0) }

// Moves a finger to where a point of the tank was in the window, when the tank was in `box`.
fn keep_finger_at(tab: BrowserTab, box: BoundingBox, pixel: Point) {
  now = tab.bounding_box(glass())
  tab.finger_move(glass(), pixel.x + box.x - now.x, pixel.y + box.y - now.y)
}

test "touching the sand after scrolling down to read a card closes it, and frightens nobody" {
  set_time_limit(120s)
  var saved = colony_at(List.filled_by(9, i => site(2 + 2 * i, 4)), trust: 30)
  saved.flow.heading = 4
  while saved.day < 3 { saved.begin_next_day() }
  samples.visit_everyone(edit saved)
  tab = open_on_phone(saved, 390, 844)
  choose(tab, "Noodle")
  scroll_to_end(tab)
  (box, pixel) = (tab.bounding_box(glass()), on_screen(tab, at(11, 0)))
  expect box.y < 0.0
  touch(tab, at(11, 0))
  for i in 1..=15 {
    keep_finger_at(tab, box, pixel + Point { x: F64(i % 2) })
    wait(200ms)
    expect tab.bounding_box(glass()) == box
    expect tally(tab, "out") == "9 of 9 out" and tally(tab, "trust") == "45% trust"
  }

  tab.finger_up()
  expect tab.texts(css(".resident h2")) == ["The residents"]
}

test "on a narrow phone, the header's figures grow without moving the tank under a finger" {
  set_time_limit(180s)
  var saved = colony_at(List.filled_by(11, i => site(2 * i, 2)), trust: 10)
  saved.flow.heading = 4
  while saved.day < 12 { saved.begin_next_day() }
  tab = open_on_phone(saved, 344, 740)
  expect tally(tab, "out") == "11 of 11 out"
  (box, pixel) = (tab.bounding_box(glass()), on_screen(tab, at(10, 6)))
  touch(tab, at(10, 6))
  var outs = List<Int>(), trusts = List<Int>()
  for i in 1..=50 {
    keep_finger_at(tab, box, pixel + Point { x: F64(i % 2) })
    wait(400ms)
    expect tab.bounding_box(glass()) == box
    outs.push(tally(tab, "out").cut(' ').0.to_int() else panic("no count"))
    trusts.push(tally(tab, "trust").cut('%').0.to_int() else panic("no percentage"))
  }

  // They duck for the splash within a second, and from then on only come up.
  expect outs[2] < 11 and outs[2..] == outs[2..].sorted() and outs.last() == 11
  expect trusts == trusts.sorted() and trusts[49] > 10 and tally(tab, "fed") == "11 fed"
}
