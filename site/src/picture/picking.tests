import ../rules/current { Current }
import ../rules/samples { colony_at, site }
import ../rules/seabed { Site }
import ../rules/visit { Visit }

fn scene_after(edit tank: Colony, beats: Int) -> Scene {
  var today = Visit(tank), shown = Scene {}
  for _ in 0..beats { _ = today.beat(edit tank) }
  shown.advance(tank, today, true, F64(beats) / 10.0)
  shown
}

fn feet(tank: Colony) -> List<Point> {
  tank.eels.map(one => camera.above(tank.sand, one.site.spot()))
}

test "a press on any part of an eel that's in plain view chooses it, and so does one on its burrow" (
  sites: [Site; 24],
  flow: Current,
) {
  set_time_limit(120s)
  var tank = colony_at(sites, trust: 100)
  tank.flow = flow
  shown = scene_after(edit tank, 25)
  holes = feet(tank)
  bodies = List.filled_by(
    holes.size,
    i => shown.spine(tank, i).map(joint => holes[i] + joint * poses.size_of(tank, i)),
  )

  for i, body in bodies {
    expect eel_at(tank, shown, holes[i]) == i and not body.is_empty()
    var in_the_way = copy holes
    for j, other in tank.eels {
      if j != i and other.site.row <= tank.eels[i].site.row { in_the_way.extend(bodies[j]) }
    }

    for point in body {
      if in_the_way.all(it => (it - point).length() > 14.0) {
        expect eel_at(tank, shown, point) == i
      }
    }
  }
}

test "an eel that has ducked is chosen by a press where it stood, but not by one far off" {
  var tank = colony_at([site(10, 5)])
  shown = scene_after(edit tank, 0)
  expect shown.spine(tank, 0).is_empty()
  expect eel_at(tank, shown, feet(tank)[0] - Point { y: 90.0 }) == 0
  expect eel_at(tank, shown, feet(tank)[0] + Point { x: 60.0 }) is none
}
