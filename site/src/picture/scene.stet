// What the picture remembers from one frame to the next. The rules see none of it. The game times
// its beats by `beat_fraction`, and a press chooses an eel by the poses and the tags.
import math { pi, tau }
import ./camera { Point }
import ./flashes { Flash }
import ./journeys { Journey }
import ./placement { Sheet }
import ./poses { Pose }
import ../rules/colony { Colony }
import ../rules/visit { Visit }

pub data Scene {
  flashes: List<Flash> = [],
  darkness: F64 = 0.0,           // From 0 by day to 1 at night.
  journeys: List<Journey> = [],  // Last night's.
  since_midnight: F64 = 0.0,
  seconds: F64 = 0.0,
  beat_fraction: F64 = 0.0,  // How far the clock is toward the next beat.
  poses: List<Pose> = [],    // One for each eel.
  flow_angle: F64 = 0.0,     // This follows the current, so that the water swings round smoothly.
  sheet: Sheet? = none,      // The tags that are showing, which are those that were painted last.
}

pub fn Scene.advance(edit self, tank: Colony, today: Visit, is_day: Bool, seconds: F64) {
  @seconds += seconds
  @since_midnight += seconds
  @darkness = (@darkness + (if is_day { -seconds } else { seconds })).clamp(0.0, 1.0)
  for edit flash in @flashes { flash.age += seconds }
  @flashes.retain(flash => flash.age < 1.0)
  turn = (tank.flow.angle() - @flow_angle + pi).floor_mod(tau) - pi
  @flow_angle += turn * poses.fraction(4.0, seconds)
  if @poses.size != tank.eels.size { @poses = List.filled(tank.eels.size, Pose {}) }
  for i in 0..@poses.size {
    @poses[i].approach(poses.wanted(tank, today, i, @seconds), seconds)
  }
}

// How hard the current pushes to the right, where 1 is a gentle one that flows straight across.
pub fn Scene.lean(self, tank: Colony) -> F64 {
  @flow_angle.cos() * F64(tank.flow.strength.speed) / 15.0
}

// An eel's body as it's drawn now, from its head down to its burrow. It's empty if none shows.
pub fn Scene.spine(self, tank: Colony, index: Int) -> List<Point> {
  pose = @poses.get(index) else return []  // There are no poses until the first frame.
  if pose.rise <= 0.02 { return [] }

  // The sway travels downstream, as wind does over grass.
  along = tank.flow.mouth_at(tank.sand, tank.eels[index].site).along
  pose.spine(@lean(tank), @seconds * 1.3 - F64(along) / 260.0 + 1.6 * camera.scatter(index, 2))
}
