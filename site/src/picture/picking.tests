import ./placement
import ./zoom { Width }
import ../rules/current { Current }
import ../rules/samples { colony_at, raise_dune, site }
import ../rules/seabed { Site }
import ../rules/visit { Visit }

fn scene_after(edit tank: Colony, beats: Int) -> Scene {
  var today = Visit(tank), shown = Scene {}
  for _ in 0..beats { _ = today.beat(edit tank) }
  shown.advance(tank, today, true, F64(beats) / 10.0)
  shown
}

fn feet(tank: Colony) -> List<Point> {
  tank.eels.map(one => camera.above(tank.sand, one.site.spot()))
}

test "a press on any part of an eel that's in plain view chooses it, and so does one on its burrow" (
  sites: [Site; 24],
  flow: Current,
) {
  set_time_limit(120s)
  var tank = colony_at(sites, trust: 100)
  tank.flow = flow
  shown = scene_after(edit tank, 25)
  holes = feet(tank)
  bodies = List.filled_by(
    holes.size,
    i => shown.spine(tank, i).map(joint => holes[i] + joint * poses.size_of(tank, i)),
  )

  for i, body in bodies {
    expect eel_at(tank, shown, holes[i]) == i and not body.is_empty()
    var in_the_way = copy holes
    for j, other in tank.eels {
      if j != i and other.site.row <= tank.eels[i].site.row { in_the_way.extend(bodies[j]) }
    }

    for point in body {
      if in_the_way.all(it => (it - point).length() > 14.0) {
        expect eel_at(tank, shown, point) == i
      }
    }
  }
}

test "an eel that has ducked is chosen by a press where it stood, but not by one far off" {
  var tank = colony_at([site(10, 5)])
  shown = scene_after(edit tank, 0)
  expect shown.spine(tank, 0).is_empty()
  expect eel_at(tank, shown, feet(tank)[0] - Point { y: 90.0 }) == 0
  expect eel_at(tank, shown, feet(tank)[0] + Point { x: 60.0 }) is none
}

test "a press on any part of a tag chooses its eel, and one just off it chooses as if it weren't there" (
  sites: [Site; 16],
  dune: Site,
  flow: Current,
  width: Width,
  chosen: u8,
) {
  set_time_limit(120s)
  var tank = colony_at(sites, trust: 100)
  tank.flow = flow
  raise_dune(edit tank, dune)
  bare = scene_after(edit tank, 25)
  figures = placement.figures_in(tank, width)
  sheet = placement.lay_out(width, figures, Int(chosen) % tank.eels.size)
  tagged = Scene { ..bare, sheet }
  for tag in sheet.tags {
    (left, top) = (F64(tag.frame.x), F64(tag.frame.y))
    (long, high) = (F64(tag.frame.width), F64(tag.frame.height))
    in_picture = Point { x: left, y: top } * (1000.0 / F64(width))
    for (x, y, is_on) in [
      (long / 2.0, high / 2.0, true),
      (0.3, high / 2.0, true),
      (long - 0.3, high / 2.0, true),
      (long / 2.0, 0.3, true),
      (long / 2.0, high - 0.3, true),
      (-0.3, high / 2.0, false),
      (long / 2.0, high + 0.3, false),
      (1.0, 1.0, false),  // Its ends are round.
      (long - 1.0, high - 1.0, false),
    ] {
      point = in_picture + Point { x, y } * (1000.0 / F64(width))
      expected: Int? = if is_on { tag.owner } else { eel_at(tank, bare, point) }
      expect eel_at(tank, tagged, point) == expected
    }
  }
}
