// Where the hand is. One that keeps still is still, whatever the rest of the page does.
import test_tabs { css, wait }
import ./rules/samples { colony_at, highest_site, site, third_day }
import ./rules/seabed
import ./screens {
  at, card, choose, glass, in_window, move_mouse, on_screen, open_saved, open_tank, point_at,
  scroll_to_end, slide_finger, stored_colony, tally, touch, touch_window,
}

with test_tabs

test "a finger is in the water only while it's down, and a second finger is ignored" {
  set_time_limit(120s)
  tab = open_tank()
  touch(tab, at(10, 2))
  touch(tab, at(1, 1), finger: 2)
  tab.finger_up(finger: 2)
  wait(7s)
  expect tally(tab, "out") == "6 of 7 out"
  if each(true, false) { tab.finger_up() } else { tab.cancel_touch() }
  wait(2s)
  expect tally(tab, "out") == "7 of 7 out"
}

test "a mouse that leaves the tank takes the hand with it" {
  set_time_limit(120s)
  tab = open_tank()
  point_at(tab, at(10, 2))
  tab.hover(css("h1"))
  wait(7s)
  expect tally(tab, "out") == "7 of 7 out" and tally(tab, "trust") == "0% trust"
}

test "a resting finger that wobbles still counts as still" {
  set_time_limit(120s)
  tab = open_tank()
  touch(tab, at(10, 9))
  pixel = on_screen(tab, at(10, 9))
  for _ in 0..8 {
    for wobble in [6.0, -6.0, 0.0] { tab.finger_move(glass(), pixel.x + wobble, pixel.y) }
    wait(1s)
  }

  expect tally(tab, "out") == "7 of 7 out"
}

test "on a phone, a resting finger that wobbles wins trust" {
  set_time_limit(120s)
  tab = open_tank()
  tab.resize(360, 740)
  touch(tab, at(10, 9))
  pixel = on_screen(tab, at(10, 9))
  for _ in 0..8 {
    for wobble in [4.0, -4.0, 0.0] { tab.finger_move(glass(), pixel.x + wobble, pixel.y) }
    wait(1s)
  }

  expect tally(tab, "out") == "7 of 7 out" and tally(tab, "trust") != "0% trust"
}

// A hand that waited and then caught up in a jump would pass the first half, but not the second.
test "at any width, neither a finger's wobble nor its slow drift frightens an eel" {
  set_time_limit(180s)
  tab = open_saved(colony_at([site(10, 3)]))
  tab.resize(each(320, 430, 768), 800)
  touch(tab, at(10, 7))
  pixel = on_screen(tab, at(10, 7))
  wait(2s)
  for (x, y) in [(6.0, 0.0), (-6.0, 0.0), (0.0, 6.0), (0.0, -6.0), (0.0, 0.0)] {
    tab.finger_move(glass(), pixel.x + x, pixel.y + y)
    wait(200ms)
    expect tally(tab, "out") == "1 of 1 out"
  }

  for x in 1..=12 {
    tab.finger_move(glass(), pixel.x + F64(x), pixel.y)
    wait(200ms)
    expect tally(tab, "out") == "1 of 1 out"
  }

  // The hand does follow the finger.
  tab.finger_move(glass(), pixel.x + 50.0, pixel.y)
  wait(200ms)
  expect tally(tab, "out") == "0 of 1 out"
}

test "touching the sand after scrolling down to read a card closes it, and frightens nobody" {
  set_time_limit(120s)
  var saved = third_day(List.filled_by(9, i => site(2 + 2 * i, 4)), trust: 30)
  samples.visit_everyone(edit saved)
  tab = open_saved(saved, width: 390, height: 844, has_touch_screen: true)
  wait(4s)
  choose(tab, "Noodle")
  scroll_to_end(tab)
  (box, pixel) = (tab.bounding_box(glass()), in_window(tab, at(11, 0)))
  expect box.y < 0.0
  touch_window(tab, pixel)
  for i in 1..=15 {
    slide_finger(tab, pixel + Point { x: F64(i % 2) })
    wait(200ms)
    expect tab.bounding_box(glass()) == box
    expect tally(tab, "out") == "9 of 9 out" and tally(tab, "trust") == "45% trust"
  }

  tab.finger_up()
  expect card(tab) == "The residents"
}

test "on a narrow phone, the header's figures grow without moving the tank under a finger" {
  set_time_limit(180s)
  var saved = colony_at(List.filled_by(11, i => site(2 * i, 2)), trust: 10)
  saved.flow.heading = 4
  samples.skip_to_day(edit saved, 12)
  tab = open_saved(saved, width: 344, height: 740, has_touch_screen: true)
  wait(4s)
  expect tally(tab, "out") == "11 of 11 out"
  (box, pixel) = (tab.bounding_box(glass()), in_window(tab, at(10, 6)))
  touch_window(tab, pixel)
  var outs = List<Int>(), trusts = List<Int>()
  for i in 1..=50 {
    slide_finger(tab, pixel + Point { x: F64(i % 2) })
    wait(400ms)
    expect tab.bounding_box(glass()) == box
    outs.push(tally(tab, "out").cut(' ').0.to_int() else panic("no count"))
    trusts.push(tally(tab, "trust").cut('%').0.to_int() else panic("no percentage"))
  }

  // They duck for the splash within a second, and from then on only come up.
  expect outs[2] < 11 and outs[2..] == outs[2..].sorted() and outs.last() == 11
  expect trusts == trusts.sorted() and trusts[49] > 10 and tally(tab, "fed") == "11 fed"
}

// A window that's wider than the page moves the tank sideways as it's resized.
test "the page shifting under a finger or a mouse doesn't move the hand, but its own movement does" {
  set_time_limit(180s)
  tab = open_saved(colony_at([site(10, 3)]), width: 1400, height: 600, has_touch_screen: true)
  wait(4s)
  is_finger = each(true, false)
  (box, pixel) = (tab.bounding_box(glass()), in_window(tab, at(10, 8)))
  if is_finger { touch_window(tab, pixel) } else { move_mouse(tab, pixel) }
  wait(8s)
  expect tally(tab, "out") == "1 of 1 out"
  tab.resize(1700, 600)
  expect tab.bounding_box(glass()).x > box.x + 100.0
  for (x, out) in [(1.0, "1 of 1 out"), (0.0, "1 of 1 out"), (80.0, "0 of 1 out")] {
    if is_finger {
      slide_finger(tab, pixel + Point { x })
    } else {
      move_mouse(tab, pixel + Point { x })
    }

    wait(400ms)
    expect tally(tab, "out") == out
  }
}

test "a held mouse goes on heaping where it was, though the page shifts under it" {
  set_time_limit(120s)
  tab = open_saved(third_day([site(2, 2)]), width: 1400, height: 600)
  tab.click("Heap")
  (box, pixel) = (tab.bounding_box(glass()), in_window(tab, at(10, 5)))
  move_mouse(tab, pixel)
  tab.pointer_down()
  tab.resize(1700, 600)
  expect tab.bounding_box(glass()).x == box.x + 150.0
  for i in 1..=10 {
    move_mouse(tab, pixel + Point { x: F64(i % 2) })
    wait(200ms)
  }

  tab.pointer_up()
  sand = stored_colony(tab).sand
  expect highest_site(sand) == site(10, 5) and sand.height(site(5, 5)) == seabed.level_sand
}
