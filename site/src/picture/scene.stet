// What the picture remembers from one frame to the next. None of it affects the rules.
import math { pi, tau }
import ./camera { Point }
import ./flashes { Flash }
import ./poses { Pose }
import ../rules/colony { Colony }
import ../rules/visit { Visit }

pub data Scene {
  fingertip: Point? = none,
  flashes: List<Flash> = [],
  seconds: F64 = 0.0,
  beat_fraction: F64 = 0.0,  // How far the clock is toward the next beat.
  poses: List<Pose> = [],    // One for each eel.
  flow_angle: F64 = 0.0,     // This follows the current, so that the water swings round smoothly.
}

pub fn Scene.advance(edit self, tank: Colony, today: Visit, seconds: F64) {
  @seconds += seconds
  for edit flash in @flashes { flash.age += seconds }
  @flashes.retain(flash => flash.age < 1.0)
  turn = (tank.flow.angle() - @flow_angle + pi).floor_mod(tau) - pi
  @flow_angle += turn * poses.fraction(4.0, seconds)
  if @poses.size != tank.eels.size { @poses = List.filled(tank.eels.size, Pose {}) }
  for i in 0..@poses.size {
    @poses[i].approach(poses.wanted(tank, today, i, @seconds), seconds)
  }
}
