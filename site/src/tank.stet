// The tank's state, and the clock that drives it.
import ./picture/camera { Point }
import ./picture/flashes
import ./picture/scene { Scene }
import ./rules/hand { Hand }
import ./rules/night
import ./rules/visit { Visit }

const beat_seconds = 1.0 / F64(visit.beats_per_second)

pub var colony = night.founders()
pub var today = Visit(@colony)
pub var scene = Scene {}

// How far the clock is toward the next beat, from 0 to 1.
pub var beat_fraction = 0.0

pub live outlooks = @colony.outlooks()
pub live content_count = @outlooks.count(outlook => outlook.is_content())

pub fn advance(seconds: F64) {
  @beat_fraction += seconds / beat_seconds
  while @beat_fraction >= 1.0 {
    @beat_fraction -= 1.0
    beat = @today.beat(edit @colony)
    @scene.flashes.append(flashes.of_beat(beat, @colony))
  }

  @scene.advance(@colony, @today, seconds)
}

// The stir comes from how far the hand is seen to move, so waving it in open water counts too.
pub fn move_hand(to: Point) {
  spot = camera.spot_at(@colony.sand, to)
  if edit @today.visitor is some(near) and @scene.fingertip is some(from) {
    near.move_to(spot, ((to - from).length() / camera.scale(0.0)).round().to_int_clamped(0, 400))
  } else {
    @today.visitor = Hand { spot }
  }

  @scene.fingertip = to
}

pub fn withdraw_hand() {
  @today.visitor = none
  @scene.fingertip = none
}
