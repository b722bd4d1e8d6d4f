// How each eel holds itself. The rules say only whether it's out, and this fills in the motion.
import math
import ./camera { Point, ease, scatter }
import ../rules/alarm { Nerve }
import ../rules/colony { Colony }
import ../rules/current { Place }
import ../rules/plankton
import ../rules/visit { Visit }

pub data Pose {
  rise: F64 = 0.0,          // 0 is under the sand, and 1 is at full stretch.
  reach: Point = Point {},  // How far the head is from its resting place, in the tank's units.
  facing: F64 = -1.0,       // From -1 for left to 1 for right. At 0 it looks out through the glass.
  gape: F64 = 0.0,          // How far the mouth is open, up to 1.
}

// An eel starts to lunge when a speck is this far upstream.
const lunge_distance = 70

// The picture's pixels to a unit of an eel's body.
pub fn size_of(tank: Colony, index: Int) -> F64 {
  one = tank.eels[index]
  camera.scale(F64(one.site.spot().y)) * (if one.is_young(tank.day) { 0.78 } else { 1.15 })
}

// The order that the eels are painted in.
pub fn back_to_front(tank: Colony) -> List<Int> {
  List.filled_by(tank.eels.size, i => i).sorted_by(i => -tank.eels[i].site.row)
}

// The pose that an eel is moving toward.
pub fn wanted(tank: Colony, today: Visit, index: Int, seconds: F64) -> Pose {
  one = tank.eels[index]
  trust = F64(one.trust.level()) / 100.0
  glance = (seconds * 0.4 + scatter(index) * 40.0).sin()
  upstream = -tank.flow.angle().cos()
  var pose = Pose {
    rise: rise(today.nerves[index], trust + scatter(index, 1)),
    facing: 1.15 * upstream + 0.9 * glance,
  }

  // Mates lean together, and an eel that trusts the hand comes to look at it.
  here = camera.above(tank.sand, one.site.spot())
  if one.mate is some(mate) and one.site.is_beside(tank.eels[mate].site) and glance.abs() > 0.6 {
    pose.facing = F64(tank.eels[mate].site.column - one.site.column)
  }

  if today.visitor is some(near) and near.spot.distance(one.site.spot()) < 380 {
    away = camera.above(tank.sand, near.spot).x - here.x
    pose.facing = away / 25.0
    pose.reach.x = (away * 0.8).clamp(-50.0, 50.0) * (2.0 * ease(trust * 2.0 - 0.8) - 1.0)
  }

  if today.nerves[index] is :out and next_speck(tank, today, index) is some(offset) {
    sideways = -F64(offset.across) * tank.flow.angle().sin()
    pose.reach = Point { x: sideways, y: -F64(offset.height) }
    pose.rise = 1.0
    pose.gape = 1.0
  }

  pose.facing = pose.facing.clamp(-1.0, 1.0)
  pose
}

// An eel that's nearly ready to come out shows just its eyes.
fn rise(nerve: Nerve, boldness: F64) -> F64 {
  match nerve {
    :out => 0.74 + 0.17 * boldness
    :hiding(beats) if beats <= 6 => 0.13
    else => 0.0
  }
}

// Where a speck that's about to arrive is, measured from the eel's mouth.
fn next_speck(tank: Colony, today: Visit, index: Int) -> Place? {
  mouth = tank.flow.mouth_at(tank.sand, tank.eels[index].site)
  speck = try today.water.specks.first_where(it => plankton.meets(it.place, lunge_distance, mouth))
  Place {
    along: speck.place.along - mouth.along,
    across: speck.place.across - mouth.across,
    height: speck.place.height - mouth.height,
  }
}

// An eel rises slowly, and ducks in an instant.
pub fn Pose.approach(edit self, target: Pose, seconds: F64) {
  is_ducking = target.rise < 0.5 and target.rise < @rise
  is_lunging = target.gape > 0.0
  @rise += (target.rise - @rise) * fraction(if is_ducking { 16.0 } else { 2.2 }, seconds)
  @reach += (target.reach - @reach) * fraction(if is_lunging { 7.0 } else { 2.0 }, seconds)
  @facing += (target.facing - @facing) * fraction(3.0, seconds)
  @gape += (target.gape - @gape) * fraction(if is_lunging { 6.0 } else { 25.0 }, seconds)
}

// How much of a gap closes in this time, whatever the frame rate.
pub fn fraction(rate: F64, seconds: F64) -> F64 { 1.0 - (-rate * seconds).exp() }

// The line of an eel's body from its head down to the sand, in the tank's units from its burrow.
// `lean` is how hard the current pushes it to the right, and `phase` is how far it is in its sway.
pub fn Pose.spine(self, lean: F64, phase: F64) -> List<Point> {
  height = 255.0 * @rise
  bend = @rise * @rise
  head = Point { x: 24.0 * phase.sin() + 34.0 * @facing, y: 24.0 - height } + @reach * bend
  head_x = head.x * bend
  points = [
    Point { x: head_x, y: head.y - 14.0 * (1.0 - bend) },
    Point { x: head_x - 104.0 * @facing * bend, y: head.y - 58.0 * bend * @facing.abs() },
    Point { x: (lean * 12.0 - 8.0 * @facing) * bend, y: -0.5 * height },
    Point { x: 0.0, y: 12.0 },
  ]

  List.filled_by(joints, i => {
    t = F64(i) / F64(joints - 1)
    ripple = 24.0 * bend * (t * 7.0 + phase * 1.7).sin() * (t * math.pi).sin().powi(2) * t
    bezier(points, t) + Point { x: ripple }
  })
}

const joints = 18

fn bezier(p: [Point; 4], t: F64) -> Point {
  u = 1.0 - t
  p[0] * (u * u * u) + p[1] * (3.0 * u * u * t) + p[2] * (3.0 * u * t * t) + p[3] * (t * t * t)
}
