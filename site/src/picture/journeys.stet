// The eels that swim to a new burrow in the night, and the trails that they leave.
import browser
import math { pi }
import ./camera { Point, ease }
import ./eels
import ./pens { Pen }
import ./poses { Pose }
import ../rules/colony { Colony }
import ../rules/night { Event }

// How long the swimming lasts, and how long until the trails have gone.
pub const swim_seconds = 3.0
const trail_seconds = 14.0

pub data Journey { swimmer: Int, from: Point, is_arrival: Bool = false }

pub fn of_night(events: [Event], tank: Colony) -> List<Journey> {
  events.filter_map(event => match event {
    :moved(move) =>
      some(Journey { swimmer: move.mover, from: camera.above(tank.sand, move.from.spot()) })
    :hatched(child, parent) =>
      some(Journey { swimmer: child, from: burrow(tank, parent), is_arrival: true })
    :arrived(newcomer) =>
      some(Journey { swimmer: newcomer, from: Point { x: 500.0, y: -30.0 }, is_arrival: true })
    else => none
  })
}

fn burrow(tank: Colony, index: Int) -> Point {
  camera.above(tank.sand, tank.eels[index].site.spot())
}

// The way arches over the sand, from 0 at its start to 1 at the new burrow.
fn Journey.point(self, to: Point, t: F64) -> Point {
  way = to - @from
  arch = Point { x: 0.5 * way.y.clamp(-60.0, 60.0), y: -20.0 - 0.14 * way.length() }
  @from + way * ease(t) + arch * (t * pi).sin()
}

// `size` is the eel's scale in the picture, and `seconds` is the time since midnight.
pub fn Journey.draw_swimmer(self, pen: Pen, tank: Colony, size: F64, seconds: F64) {
  if seconds >= swim_seconds { return }
  to = burrow(tank, @swimmer)
  body = 300.0 * size / ((to - @from).length() + 70.0)
  head = (1.0 + body) * seconds / swim_seconds
  spine = List.filled_by(24, i => {
    t = (head - body * F64(i) / 23.0).clamp(0.0, 1.0)
    wriggle = 5.0 * (F64(i) * 0.5 - seconds * 9.0).sin() * (t * pi).sin()
    (@point(to, t) + Point { y: wriggle }) / size
  })

  pen.save()
  pen.scale(size, size)
  pen.global_alpha = 0.85 * ease((swim_seconds - seconds) * 4.0)
  pose = Pose { facing: (to.x - @from.x).clamp(-1.0, 1.0) }
  eels.draw(pen, tank.eels[@swimmer].species, @swimmer, spine, pose)
  pen.restore()
}

// The old burrow has caved in, and is only a pale patch.
pub fn Journey.draw_trail(self, pen: Pen, tank: Colony, seconds: F64) {
  if @is_arrival or seconds >= trail_seconds { return }
  to = burrow(tank, @swimmer)
  color = "rgb(255 246 214 / {0.7 * ease((trail_seconds - seconds) / 5.0)})"
  pens.oval(pen, @from, 8.0, 3.4, color)
  pen.set_line_dash([1.0, 7.0])
  pens.line(pen, [@from, @from + (to - @from) * ease(seconds / swim_seconds)], color, 3.0)
  pen.set_line_dash(List<F64>())
}
