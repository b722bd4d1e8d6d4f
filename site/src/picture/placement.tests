import ../rules/current { Current, Strength }
import ../rules/night
import ../rules/samples { colony_at, raise_dune, site }
import ../rules/seabed { Site }

pub fn figures_in(tank: Colony, width: Width) -> List<Figure> {
  figures_of(tank, tank.outlooks().map(outlook => outlook.complaint()), width)
}

fn covers(tag: Tag, point: Point) -> Bool {
  tag.frame.spine().distance_to(point) < F64(tag.frame.height) / 2.0
}

fn grown(frame: Frame) -> Frame {
  Frame { x: frame.x - 2, y: frame.y - 2, width: frame.width + 4, height: frame.height + 4 }
}

// Ten points along a line.
fn points_from(from: Point, to: Point) -> List<Point> {
  List.filled_by(10, i => from + (to - from) * (F64(i) / 9.0))
}

// What would keep someone from reading the tags.
fn illegible(tank: Colony, width: Width, chosen: Int) -> List<Text> {
  tags = lay_out(width, figures_in(tank, width), chosen).tags
  var faults = List<Text>()
  for i, outlook in tank.outlooks() {
    var expected = List<Topic>()
    if outlook.complaint() is some(need) { expected.push(:complaint(need)) }
    if i == chosen { expected.push(:name) }
    if tags.filter(tag => tag.owner == i).map(tag => tag.topic) != expected {
      faults.push("{i} has the wrong tags")
    }
  }

  for tag in tags {
    (frame, owner) = (tag.frame, tag.owner)
    picture = Frame { x: 0, y: 0, width, height: width * 64 / 100 }
    if frame.shared_area(picture) < frame.width * frame.height { faults.push("{owner} is cut off") }
    if tags.count(it => it.frame.shared_area(frame) > 0) > 1 { faults.push("{owner} overlaps") }
    if frame.height < (if tag.text is none { 12 } else { 16 }) { faults.push("{owner} is tiny") }
  }

  faults
}

// What would leave someone unsure whose a tag is, or keep them from seeing an eel.
fn confusing(tank: Colony, width: Width, chosen: Int?) -> List<Text> {
  figures = figures_in(tank, width)
  tags = lay_out(width, figures, chosen).tags
  var faults = List<Text>()
  for tag in tags {
    (pointer, owner) = (tag.pointer, tag.owner)
    nearest = figures.min_by(it => (it.foot - pointer.to).length())
    if nearest != figures[owner] or not covers(tag, pointer.from) {
      faults.push("{owner} doesn't lead to its own burrow")
    }

    if tag.topic == :name { continue }
    if (figures[owner].foot - pointer.from).length() > 50.0 { faults.push("{owner} is far off") }
    beside = figures.min_by(it => tag.frame.spine().distance_to(it.foot))
    if tag.text is not none and beside != figures[owner] {
      faults.push("the word of {owner} is nearer to another eel")
    }

    for other in tags.filter(it => it != tag) {
      if points_from(pointer.from, pointer.to).any(point => covers(other, point)) {
        faults.push("{other.owner} hides the pointer of {owner}")
      }
    }
  }

  for i, figure in figures {
    body = points_from(figure.foot, figure.foot - Point { y: 220.0 * figure.size })
    hidden = body.filter(point => tags.any(tag => covers(tag, point)))
    if hidden.has(figure.foot) or hidden.size > 4 { faults.push("{i} is buried") }
    rim = [-1.0, 1.0].map(side => figure.foot + Point { x: side * collar.x * figure.size })
    if tags.any(
      tag => tag.owner != i
        and tag.text is not none
        and tag.topic != :name
        and rim.any(point => covers(Tag { ..tag, frame: grown(tag.frame) }, point))
    ) {
      faults.push("another's word touches the burrow of {i}")
    }
  }

  faults
}

// The owners of the complaints that are over 50 pixels from their burrows, across or down.
fn far_off(tank: Colony, width: Width) -> List<Int> {
  figures = figures_in(tank, width)
  strays = lay_out(width, figures, none).tags.filter(tag => {
    (foot, frame) = (figures[tag.owner].foot, tag.frame)
    across = (F64(frame.x) + F64(frame.width) / 2.0 - foot.x).abs() - F64(frame.width) / 2.0
    down = (F64(frame.y) + F64(frame.height) / 2.0 - foot.y).abs() - F64(frame.height) / 2.0
    max(across, down) > 50.5
  })

  strays.map(tag => tag.owner)
}

test "any colony's tags are whole, apart and large enough, at any width" (
  sites: [Site; 36],
  dunes: [Site; 3],
  flow: Current,
  width: Width,
  chosen: u8,
) {
  var tank = colony_at(sites)
  tank.flow = flow
  for top in dunes { raise_dune(edit tank, top) }
  expect illegible(tank, width, Int(chosen) % tank.eels.size) == []
  expect misleading(tank, width, Int(chosen) % tank.eels.size) == []
}

test "there's room for every tag when 36 eels are packed into a corner" {
  (left, front) = (each(0, 15), each(0, 5))
  var tank = colony_at(samples.block(left, left + 5, front, front + 5))
  if each(false, true) { raise_dune(edit tank, site(left + 3, front + 3)) }
  width = each(320, 928)
  expect illegible(tank, width, 21) == [] and misleading(tank, width, 21) == []
  if width == 928 { expect far_off(tank, width) == [] }
}

test "in a grown tank each tag plainly belongs to its eel and buries none, in any current" {
  set_time_limit(120s)
  var tank = samples.overcrowded()
  expect tank.eels.size == 36 and tank.outlooks().count(it => not it.is_content()) == 14
  for strength in Strength.all {
    for heading in 0..16 {
      tank.flow = Current { heading, strength }
      for width in [360, 390, 620, 928] { expect confusing(tank, width, none) == [] }
    }
  }
}

test "the tags stay plain on each day of a colony's first month" {
  set_time_limit(120s)
  (heading, handfuls) = each((0, 1), (2, 3), (4, 5), (9, 10))
  var tank = night.founders()
  tank.flow.heading = heading
  for column in 0..21 { raise_dune(edit tank, site(column, 10), handfuls: handfuls) }
  for _ in 0..30 {
    samples.feed_everyone(edit tank)
    _ = night.pass(edit tank)
    for width in [360, 928] { expect confusing(tank, width, none) == [] }
  }
}

test "choosing any eel of a grown tank moves no complaint, and hides none" {
  set_time_limit(120s)
  tank = samples.overcrowded()
  for width in [360, 928] {
    figures = figures_in(tank, width)
    complaints = lay_out(width, figures, none).tags
    for chosen in 0..36 {
      expect lay_out(width, figures, chosen).tags[..14] == complaints
      expect illegible(tank, width, chosen) + confusing(tank, width, chosen) == []
    }
  }
}

test "a complaint is spelled out where there's room, and is just a sign on a phone" {
  tank = night.founders()
  expect lay_out(928, figures_in(tank, 928), none).tags.map(tag => tag.text)
    == ["crowded", "underfed", "underfed"]
  expect lay_out(360, figures_in(tank, 360), none).tags.map(tag => tag.text) == [none, none, none]
}

// The owners of the tags whose pointers don't start in the tag and end at the right burrow.
fn misleading(tank: Colony, width: Width, chosen: Int?) -> List<Int> {
  figures = figures_in(tank, width)
  astray = lay_out(width, figures, chosen).tags.filter(tag => {
    (own, end) = (figures[tag.owner], tag.pointer.to)
    gap = (own.foot - end).length()
    not covers(tag, tag.pointer.from)
      or gap > collar.x * own.size
      or figures.any(other => (other.foot - end).length() < gap)
  })

  astray.map(tag => tag.owner)
}

test "where a dune lifts one burrow close to another in the picture, no pointer ends at the wrong one" {
  set_time_limit(120s)
  burrows = samples.burrows(samples.overcrowded())
  for top in seabed.all_sites.filter(it => (it.column + it.row) % 5 == 0) {
    var tank = colony_at(burrows)
    raise_dune(edit tank, top, handfuls: 8)
    expect misleading(tank, 928, none) == []
  }
}

// No colony is like this. The search round a burrow finds just the one corner of the picture.
test "there's room for every tag even if all 36 burrows are at one point, far off the picture" {
  width = each(320, 599, 600, 1000)
  figure = Figure {
    foot: Point { x: each(-9000.0, 9000.0), y: -9000.0 },
    size: 0.4,
    complaint: :food,
  }

  frames = lay_out(width, List.filled(36, figure), 8).tags.map(tag => tag.frame)
  picture = Frame { x: 0, y: 0, width, height: width * 64 / 100 }
  expect frames.size == 37
  for frame in frames {
    expect frame.shared_area(picture) == frame.width * frame.height
    expect frames.count(other => other.shared_area(frame) > 0) == 1
  }
}
