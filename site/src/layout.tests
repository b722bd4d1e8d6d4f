// The page's layout: it fits the window, nothing lies over the tank, and the tank stays put.
import test_tabs { BoundingBox, css, open_tab, wait }
import ./hints { no_vacancy }
import ./moods { planned_tags }
import ./rules/colony { Colony }
import ./rules/night
import ./rules/samples { colony_at, raise_dune, site }
import ./screens {
  at, choose, glass, hint, in_window, open_saved, pass_night, scroll_to_end, store_colony, tally,
  touch_window,
}

with test_tabs

test "the page fits a phone, and its controls fit a laptop's window" {
  set_time_limit(120s)
  tab = open_saved(samples.well_kept(12))
  toolbar = tab.bounding_box(css(".toolbar"))
  expect toolbar.y + toolbar.height < 800.0
  tab.resize(1366, 740)
  smaller = tab.bounding_box(css(".toolbar"))
  expect smaller.y + smaller.height < 740.0
  tab.resize(360, 740)
  expect not tab.overflows_horizontally(css("html"))
  tab.click(each("Guide", "Roll call"))
  expect not tab.overflows_horizontally(css("dialog"))
}

test "on a phone that's held sideways, the tank doesn't fill the window" {
  set_time_limit(120s)
  tab = open_tab("/")
  tab.resize(640, 360)
  expect tab.bounding_box(glass()).height < 360.0
}

test "any window has a finger's height to scroll by, beside a tank that's wide enough for its tags" {
  set_time_limit(180s)
  tab = open_tab("/")
  tab.set_frame_rate(1)
  for width in [320, 568, 640, 641, 844, 960, 961, 1280] {
    for height in [280, 390, 600, 800] {
      tab.resize(width, height)
      box = tab.bounding_box(glass())
      expect box.height <= F64(height - 44) and box.width.round() >= 320.0
      expect (box.height - 0.64 * box.width).abs() < 1.0
      expect not tab.overflows_horizontally(css("html"))
    }
  }
}

test "no words or controls lie over the tank at any width, and no hint moves the controls" {
  set_time_limit(180s)
  tab = open_saved(night.founders())
  for width in [360, 640, 641, 960, 961, 1280] {
    tab.resize(width, 800)
    toolbar = tab.bounding_box(css(".toolbar"))
    for key in ["h", "a", "v"] {
      tab.press(key)
      picture = tab.bounding_box(glass())
      expect not tab.bounding_boxes(css("h1, h2, p, li, button")).any(it => it.overlaps(picture))
      expect tab.bounding_box(css(".toolbar")) == toolbar
    }
  }
}

test "the hint doesn't cover the name of an eel at the top of a high bank" {
  set_time_limit(120s)
  var tank = night.founders()
  tank.flow.heading = 4
  for column in 0..21 { raise_dune(edit tank, site(column, 10)) }
  for _ in 0..25 {
    samples.feed_everyone(edit tank)
    _ = night.pass(edit tank)
  }

  tab = open_saved(tank, width: 700)
  wait(200ms)
  (picture, hint) = (tab.bounding_box(glass()), tab.bounding_box(css(".hint")))
  for chosen in 0..tank.eels.size {
    for tag in planned_tags(tab, tank, chosen) {
      box = BoundingBox {
        x: picture.x + F64(tag.frame.x),
        y: picture.y + F64(tag.frame.y),
        width: F64(tag.frame.width),
        height: F64(tag.frame.height),
      }

      expect not box.overlaps(hint)
    }
  }
}

test "the hint about vacancies moves no control, at any width" {
  set_time_limit(180s)
  tab = open_saved(samples.after_the_first_brood())
  wait(200ms)
  for width in [360, 390, 430, 640, 641, 960, 961, 1121, 1280] {
    tab.resize(width, 800)
    tab.press("a")
    toolbar = tab.bounding_box(css(".toolbar"))
    tab.press("v")
    expect hint(tab) == no_vacancy and tab.bounding_box(css(".toolbar")) == toolbar
  }
}

// Every figure in the header is as long as it gets in years of play.
fn largest() -> Colony {
  var tank = colony_at(samples.burrows(samples.overcrowded()), trust: 100)
  tank.sand = samples.overcrowded().sand
  tank.flow = samples.overcrowded().flow
  samples.skip_to_day(edit tank, 888)
  samples.feed_everyone(edit tank)
  tank
}

test "at any width, the tank is in the same place whatever the header shows, and none is cut off" {
  set_time_limit(180s)
  tab = open_saved(colony_at([site(10, 5)]), width: 320, has_touch_screen: true)
  wait(4s)
  widths = List.filled_by(16, i => 320 + 8 * i) + [480, 640, 641, 768, 960, 961, 1000, 1280]
  places = widths.map(width => {
    tab.resize(width, 800)
    tab.bounding_box(glass())
  })

  store_colony(tab, largest())
  wait(4s)
  expect tally(tab, "out") == "36 of 36 out" and tally(tab, "trust") == "100% trust"
  for i, width in widths {
    tab.resize(width, 800)
    expect tab.bounding_box(glass()) == places[i]
    expect not tab.overflows_horizontally(css("html, .tally, .tally li"))
  }
}

test "scrolled to the end, the tank stays under a finger whatever the hint and the panel show" {
  set_time_limit(180s)
  width = each(320, 430, 768, 1024)
  tab = open_saved(samples.first_evening(), width, has_touch_screen: true)
  wait(4s)

  // The page is as long as it gets, with a diary, the forecast and a card.
  pass_night(tab)
  tab.click("Tonight")
  choose(tab, "Noodle")
  wait(200ms)
  tab.resize(width, (tab.bounding_box(css("main")).height - 150.0).to_int_clamped())
  scroll_to_end(tab)
  box = tab.bounding_box(glass())
  expect box.y < 0.0
  touch_window(tab, in_window(tab, at(2, 0)))
  expect tab.bounding_box(glass()) == box
  for key in ["1", "h", "s", "a", "2", "3", "4", "5", "v"] {
    tab.press(key)
    wait(200ms)
    expect tab.bounding_box(glass()) == box
  }

  tab.press("n")
  for _ in 0..5 {
    wait(1s)
    expect tab.bounding_box(glass()) == box
  }

  store_colony(tab, colony_at([site(10, 5)]))
  tab.press("1")
  expect tab.count(css(".diary, .tonight, .resident .gauge")) == 0
  expect tab.bounding_box(glass()) == box

  // Whatever blank space that left is gone once the page is scrolled back.
  tab.finger_up()
  tab.scroll_by(css(".toolbar"), 0.0, -5000.0)
  scroll_to_end(tab)
  expect tab.bounding_box(glass()).y > box.y + 100.0
}
