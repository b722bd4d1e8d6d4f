// These read the tags back from the canvas's pixels.
import test_tabs { BrowserTab, TestColor, css, wait }
import ./picture/camera { Point }
import ./picture/pens { Color }
import ./picture/placement { Tag, Topic }
import ./picture/zoom
import ./rules/colony { Colony }
import ./rules/needs { Need }
import ./rules/samples { colony_at, raise_dune, site }
import ./screens {
  Means, at, card, click_at, color_on_screen, glass, on_screen, open_saved, store_colony, tally,
}
import ./words

with test_tabs

// The paper of an underfed eel's tag.
fn is_rust(tab: BrowserTab, pixel: Point) -> Bool {
  color = color_on_screen(tab, pixel)
  color.g + 50 < color.r < 170
}

fn pixels_between(from: Point, to: Point, step: Int) -> List<Point> {
  var pixels = List<Point>()
  for y in from.y.to_int_clamped()..=to.y.to_int_clamped() by step {
    for x in from.x.to_int_clamped()..=to.x.to_int_clamped() by step {
      pixels.push(Point { x: F64(x), y: F64(y) })
    }
  }

  pixels
}

test "the tag of an eel in the corner doesn't run off the picture" {
  set_time_limit(120s)
  tab = open_saved(colony_at([site(16, 1), site(20, 1), site(19, 0)]), width: each(1280, 360))
  wait(200ms)
  corner = on_screen(tab, Point { x: camera.width, y: camera.height }) - Point { x: 1.0, y: 1.0 }
  from = on_screen(tab, at(18, 3))
  expect pixels_between(from, corner, 3).count(pixel => is_rust(tab, pixel)) >= 5
  right = pixels_between(Point { x: corner.x, y: from.y }, corner, 1)
  bottom = pixels_between(Point { x: from.x, y: corner.y }, corner, 1)
  expect not (right + bottom).any(pixel => is_rust(tab, pixel))
}

test "an eel that rises in front of a tag hides none of it" {
  set_time_limit(120s)
  tab = open_saved(colony_at([site(10, 5), site(10, 4), site(9, 3), site(11, 3), site(6, 5)]))
  wait(200ms)
  burrow = on_screen(tab, at(10, 5))
  holes = [burrow, on_screen(tab, at(10, 4))]

  // This leaves out the burrows themselves, and any pixel at the edge of a letter.
  paper = pixels_between(
    burrow - Point { x: 110.0, y: 30.0 },
    burrow + Point { x: 110.0, y: 32.0 },
    3,
  )
    .filter(pixel => holes.all(hole => (pixel - hole).length() > 20.0) and is_rust(tab, pixel))
    .filter(pixel => color_on_screen(tab, pixel).g < 70)

  expect paper.size >= 8 and tally(tab, "out") == "0 of 5 out"
  wait(4s)
  expect tally(tab, "out") == "5 of 5 out"
  expect paper.filter(pixel => not is_rust(tab, pixel)) == []
}

fn is_cream(color: TestColor) -> Bool { color.r > 246 and color.g > 240 and color.b > 215 }

// How many dark stems of letters a row of pixels crosses, counting those that come just after
// cream.
fn stems(row: [TestColor]) -> Int {
  var count = 0, since_cream = 99
  for color in row {
    since_cream = if is_cream(color) { 0 } else { since_cream + 1 }
    if color.r < 150 and since_cream <= 2 {
      count += 1
      since_cream = 99
    }
  }

  count
}

test "a chosen eel's name is at least 10 pixels high on a phone" {
  set_time_limit(120s)
  tab = open_saved(colony_at([site(10, 5), site(10, 9)]), width: 360)
  wait(200ms)
  click_at(tab, at(10, 5))
  tab.hover(css("h1"))
  wait(200ms)
  burrow = on_screen(tab, at(10, 5))
  left =
    pixels_between(burrow + Point { x: -80.0, y: -30.0 }, burrow + Point { x: -80.0, y: 30.0 }, 1)
  lettered = left.count(start => {
    end = start + Point { x: 160.0 }
    pixels_between(start, end, 4).any(pixel => is_cream(color_on_screen(tab, pixel)))
      and stems(pixels_between(start, end, 1).map(pixel => color_on_screen(tab, pixel))) >= 4
  })

  expect lettered >= 10
}

fn sheet_width(tab: BrowserTab) -> zoom.Width {
  tab.bounding_box(glass()).width.round().to_int_clamped(320, 1000)
}

pub fn planned_tags(tab: BrowserTab, tank: Colony, chosen: Int? = none) -> List<Tag> {
  width = sheet_width(tab)
  placement.lay_out(width, placement.figures_in(tank, width), chosen).tags
}

table paper(topic: Topic) -> Color {
  :complaint(:room)    => Color { r: 106.0, g: 44.0, b: 150.0 }
  :complaint(:food)    => Color { r: 143.0, g: 44.0, b: 22.0 }
  :complaint(:lookout) => Color { r: 20.0, g: 72.0, b: 156.0 }
  :name                => Color { r: 255.0, g: 251.0, b: 232.0 }
}

table ink(topic: Topic) -> Color {
  :complaint(_) => Color { r: 255.0, g: 243.0, b: 234.0 }
  :name         => Color { r: 6.0, g: 32.0, b: 46.0 }
}

fn difference(seen: TestColor, color: Color) -> F64 {
  (color.r - F64(seen.r)).abs() + (color.g - F64(seen.g)).abs() + (color.b - F64(seen.b)).abs()
}

// How much of a pixel is a tag's ink, or none if it isn't a blend of that ink and its paper.
fn inkiness(tab: BrowserTab, topic: Topic, pixel: Point) -> F64? {
  seen = color_on_screen(tab, pixel + Point { x: 0.5, y: 0.5 })
  fraction = (F64(seen.g) - paper(topic).g) / (ink(topic).g - paper(topic).g)
  blend = paper(topic).toward(ink(topic), fraction)
  if difference(seen, blend) < 12.0 { fraction } else { none }
}

fn pixels_in(tag: Tag, step: Int) -> List<Point> {
  frame = tag.frame
  corner = Point { x: F64(frame.x), y: F64(frame.y) }
  pixels_between(corner, corner + Point { x: F64(frame.width), y: F64(frame.height) }, step).filter(
    it => frame.spine().distance_to(it + Point { x: 0.5, y: 0.5 }) < F64(frame.height) / 2.0 - 1.5
  )
}

// Whether there's nothing but its own paper and ink all over a tag, and some of each.
fn is_whole(tab: BrowserTab, tag: Tag) -> Bool {
  seen =
    pixels_in(tag, if tag.text is none { 2 } else { 3 }).map(it => inkiness(tab, tag.topic, it))
  amounts = seen.filter_map(it => it)
  amounts.size == seen.size and amounts.any(it => it < 0.1) and amounts.any(it => it > 0.9)
}

// The complaint whose color is round a burrow, if any. A speck may be drifting over one side.
fn collar_at(tab: BrowserTab, burrow: Point) -> Need? {
  sides = [-11.0, 11.0].map(x => screens.color(tab, burrow + Point { x, y: 1.0 }))
  Need.all.first_where(need => sides.any(seen => difference(seen, paper(:complaint(need))) < 60.0))
}

test "in a tank of 36, each unhappy eel has a whole tag and wears its color, and no other does" {
  set_time_limit(120s)
  tank = samples.overcrowded()
  width = each(1280, 360)
  tab = open_saved(tank, width)
  wait(200ms)
  if width == 1280 {
    collars = tank.eels.map(one => collar_at(tab, camera.above(tank.sand, one.site.spot())))
    expect collars == tank.outlooks().map(outlook => outlook.complaint())
  }

  wait(5s)
  expect tally(tab, "out") == "36 of 36 out" and tally(tab, "content") == "22 content"
  tags = planned_tags(tab, tank)
  expect tags.size == 14 and tags.filter(tag => not is_whole(tab, tag)) == []
}

test "in the corners and behind a neighbor, a complaint and a name show whole, even by the hand" {
  set_time_limit(180s)
  sites = [site(0, 0), site(20, 0), site(10, 5), site(10, 4)]
  tank = colony_at(sites, trust: 100)
  tab = open_saved(tank, width: each(1280, 360))
  wait(4200ms)
  for i in 0..3 {
    click_at(tab, at(sites[i].column, sites[i].row))
    wait(3s)
    expect card(tab) == words.name(i)
    tags = planned_tags(tab, tank, i)
    expect tags.map(tag => tag.owner) == [0, 1, 2, 3, i]
    expect tags.filter(tag => not is_whole(tab, tag)) == []
  }
}

test "on a phone the three signs differ in shape" {
  set_time_limit(120s)
  tank = colony_at([site(2, 9), site(10, 2), site(11, 2)])
  tab = open_saved(tank, width: 360)
  wait(200ms)
  tags = planned_tags(tab, tank)
  expect tags.map(tag => tag.topic) == [:complaint(:lookout), :complaint(:room), :complaint(:food)]
  shapes =
    tags.map(tag => pixels_in(tag, 1).map(it => (inkiness(tab, tag.topic, it) else 0.0) > 0.5))
  for (a, b) in [(0, 1), (0, 2), (1, 2)] {
    unlike = List.filled_by(shapes[a].size, i => shapes[a][i] != shapes[b][i])
    expect 4 * unlike.count(it => it) > unlike.size
  }
}

test "an unhappy eel shows through the dune that hides it, and its tag follows the sand" {
  set_time_limit(120s)
  var tank = colony_at([site(10, 8)])
  raise_dune(edit tank, site(10, 3))
  tab = open_saved(tank)
  wait(200ms)
  burrow = camera.above(tank.sand, site(10, 8).spot())
  expect camera.spot_at(tank.sand, burrow).y < 400 and collar_at(tab, burrow) == :lookout
  expect is_whole(tab, planned_tags(tab, tank)[0])

  raise_dune(edit tank, site(10, 8), handfuls: 6)
  store_colony(tab, tank)
  wait(400ms)
  expect is_whole(tab, planned_tags(tab, tank)[0])
}

// The middle of a tag, in the picture.
fn middle_of(tab: BrowserTab, tag: Tag) -> Point {
  spine = tag.frame.spine()
  (spine.from + spine.to) / 2.0 * (camera.width / F64(sheet_width(tab)))
}

test "in a tank of 36, a press on each complaint opens the card of its own eel" {
  set_time_limit(120s)
  tank = samples.overcrowded()
  tab = open_saved(tank, width: each(1280, 360))
  wait(200ms)
  tags = planned_tags(tab, tank)
  var opened = List<Text>()
  for tag in tags {
    click_at(tab, middle_of(tab, tag))
    opened.push(card(tab))
  }

  expect tags.size == 14 and opened == tags.map(tag => words.name(tag.owner))
}

test "a mouse, a finger and Space each choose a tag's eel, by its complaint and then by its name" {
  set_time_limit(180s)
  tank = samples.overcrowded()
  (width, means) =
    each((1280, Means.mouse), (1280, Means.keys), (360, Means.finger), (1920, Means.finger))

  tab = open_saved(tank, width, height: 1200)
  wait(200ms)
  tab.focus(glass())
  for complaint in planned_tags(tab, tank) {
    name = planned_tags(tab, tank, complaint.owner).last() else panic("the name comes last")
    means.tap(tab, middle_of(tab, complaint))
    expect card(tab) == words.name(complaint.owner)
    wait(200ms)  // The name shows in the next frame.
    means.tap(tab, middle_of(tab, name))
    expect card(tab) == words.name(complaint.owner)
  }
}

// The eel that's nearest to Tango's complaint is Bootlace.
test "where a complaint was, a press chooses what lay under it once Show is on Clear" {
  set_time_limit(120s)
  tank = samples.overcrowded()
  tab = open_saved(tank)
  wait(200ms)
  point = middle_of(tab, planned_tags(tab, tank)[0])
  var opened = List<Text>()
  for lens in ["Clear", "Moods", "Clear"] {
    tab.click(lens)
    wait(200ms)
    click_at(tab, point)
    opened.push(card(tab))
  }

  expect opened == ["Bootlace", "Tango", "Bootlace"]
}

test "a press before the next frame doesn't choose by the tags of a colony that has gone" {
  set_time_limit(120s)
  tank = samples.overcrowded()
  tab = open_saved(tank)
  wait(200ms)
  tag = planned_tags(tab, tank).last() else panic("some are unhappy")
  store_colony(tab, colony_at([tank.eels[tag.owner].site]))
  click_at(tab, middle_of(tab, tag))
  expect tally(tab, "out") == "0 of 1 out" and card(tab) == "Noodle"
}
