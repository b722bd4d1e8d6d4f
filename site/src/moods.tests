// These read the tags back from the canvas's pixels.
import test_tabs { BrowserTab, TestColor, css, wait }
import ./picture/camera { Point }
import ./rules/colony { Colony }
import ./rules/samples { colony_at, site }
import ./screens { at, click_at, glass, on_screen, open_saved, tally }

with test_tabs

fn open_in_window(saved: Colony, width: Int) -> BrowserTab {
  tab = open_saved(saved)
  tab.resize(width, 800)
  wait(200ms)
  tab
}

fn shade(tab: BrowserTab, pixel: Point) -> TestColor { tab.color_at(glass(), pixel.x, pixel.y) }

// The paper of an underfed eel's tag.
fn is_rust(tab: BrowserTab, pixel: Point) -> Bool {
  color = shade(tab, pixel)
  color.g + 50 < color.r < 170
}

fn pixels_between(from: Point, to: Point, step: Int) -> List<Point> {
  var pixels = List<Point>()
  for y in from.y.to_int_clamped()..=to.y.to_int_clamped() by step {
    for x in from.x.to_int_clamped()..=to.x.to_int_clamped() by step {
      pixels.push(Point { x: F64(x), y: F64(y) })
    }
  }

  pixels
}

test "the tag of an eel in the corner doesn't run off the picture" {
  set_time_limit(120s)
  tab = open_in_window(colony_at([site(16, 1), site(20, 1), site(19, 0)]), each(1280, 360))
  corner = on_screen(tab, Point { x: camera.width, y: camera.height }) - Point { x: 1.0, y: 1.0 }
  from = on_screen(tab, at(18, 3))
  expect pixels_between(from, corner, 3).count(pixel => is_rust(tab, pixel)) >= 5
  right = pixels_between(Point { x: corner.x, y: from.y }, corner, 1)
  bottom = pixels_between(Point { x: from.x, y: corner.y }, corner, 1)
  expect not (right + bottom).any(pixel => is_rust(tab, pixel))
}

test "an eel that rises in front of a tag hides none of it" {
  set_time_limit(120s)
  tab = open_in_window(
    colony_at([site(10, 5), site(10, 4), site(9, 3), site(11, 3), site(6, 5)]),
    1280,
  )
  burrow = on_screen(tab, at(10, 5))
  holes = [burrow, on_screen(tab, at(10, 4))]

  // This leaves out the burrows themselves, and any pixel at the edge of a letter.
  paper = pixels_between(
    burrow - Point { x: 110.0, y: 30.0 },
    burrow + Point { x: 110.0, y: 32.0 },
    3,
  )
    .filter(pixel => holes.all(hole => (pixel - hole).length() > 20.0) and is_rust(tab, pixel))
    .filter(pixel => shade(tab, pixel).g < 70)

  expect paper.size >= 8 and tally(tab, "out") == "0 of 5 out"
  wait(4s)
  expect tally(tab, "out") == "5 of 5 out"
  expect paper.filter(pixel => not is_rust(tab, pixel)) == []
}

fn is_cream(color: TestColor) -> Bool { color.r > 246 and color.g > 240 and color.b > 215 }

// How many dark strokes a row of pixels crosses, counting those that come just after cream.
fn strokes(row: [TestColor]) -> Int {
  var count = 0, since_cream = 99
  for color in row {
    since_cream = if is_cream(color) { 0 } else { since_cream + 1 }
    if color.r < 150 and since_cream <= 2 {
      count += 1
      since_cream = 99
    }
  }

  count
}

test "a chosen eel's name is at least 10 pixels high on a phone" {
  set_time_limit(120s)
  tab = open_in_window(colony_at([site(10, 5), site(10, 9)]), 360)
  click_at(tab, at(10, 5))
  tab.hover(css("h1"))
  wait(200ms)
  burrow = on_screen(tab, at(10, 5))
  left =
    pixels_between(burrow + Point { x: -80.0, y: -30.0 }, burrow + Point { x: -80.0, y: 30.0 }, 1)
  lettered = left.count(start => {
    end = start + Point { x: 160.0 }
    pixels_between(start, end, 4).any(pixel => is_cream(shade(tab, pixel)))
      and strokes(pixels_between(start, end, 1).map(pixel => shade(tab, pixel))) >= 4
  })

  expect lettered >= 10
}

test "the guide explains each sign" {
  set_time_limit(120s)
  tab = open_in_window(colony_at([site(10, 5)]), 360)
  tab.click("Guide")
  expect tab.texts(css(".signs li")) == [
    "Crowded. Two arrows press in: it needs room.",
    "Underfed. An empty bowl: it needs food.",
    "Lonely. An eye: it needs a neighbor in sight.",
  ]

  expect tab.count(css(".signs li svg path")) == 3
}
