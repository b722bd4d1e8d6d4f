// The tank's state, and the clock that drives it.
import ./picture/scene { Scene }
import ./rules/night
import ./rules/visit { Visit }

const beat_seconds = 1.0 / F64(visit.beats_per_second)

pub var colony = night.founders()
pub var today = Visit(@colony)
pub var scene = Scene {}

// How far the clock is toward the next beat, from 0 to 1.
pub var beat_fraction = 0.0

pub fn advance(seconds: F64) {
  @beat_fraction += seconds / beat_seconds
  while @beat_fraction >= 1.0 {
    @beat_fraction -= 1.0
    _ = @today.beat(edit @colony)
  }

  @scene.advance(@colony, @today, seconds)
}
