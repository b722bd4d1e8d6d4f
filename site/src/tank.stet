// The tank's state, and the clock that drives it.
import ./picture/camera { Point }
import ./picture/flashes
import ./picture/scene { Scene }
import ./rules/current { Heading, Strength }
import ./rules/hand { Hand }
import ./rules/night
import ./rules/visit { Visit }

const beat_seconds = 1.0 / F64(visit.beats_per_second)

pub var colony = night.founders()
pub var today = Visit(@colony)
pub var scene = Scene {}

// What the hand does to the sand in each beat, for as long as it's pressed.
pub type Digging = heap | scoop
var digging: Digging? = none

pub live outlooks = @colony.outlooks()
pub live content_count = @outlooks.count(outlook => outlook.is_content())

pub fn advance(seconds: F64) {
  @scene.beat_fraction += seconds / beat_seconds
  while @scene.beat_fraction >= 1.0 {
    @scene.beat_fraction -= 1.0
    dig()
    beat = @today.beat(edit @colony)
    @scene.flashes.append(flashes.of_beat(beat, @colony))
  }

  @scene.advance(@colony, @today, seconds)
}

// The stir comes from how far the hand is seen to move, so waving it in open water counts too.
pub fn move_hand(to: Point) {
  spot = camera.spot_at(@colony.sand, to)
  if edit @today.visitor is some(near) and @scene.fingertip is some(from) {
    near.move_to(spot, ((to - from).length() / camera.scale(0.0)).round().to_int_clamped(0, 400))
  } else {
    @today.visitor = Hand { spot }
  }

  @scene.fingertip = to
}

pub fn withdraw_hand() {
  @today.visitor = none
  @scene.fingertip = none
}

// The first stroke comes at once, so that even the quickest click does something.
pub fn start_digging(kind: Digging) {
  @digging = kind
  dig()
}

pub fn stop_digging() { @digging = none }

fn dig() {
  kind = @digging else return
  if edit @today.visitor is some(near) {
    near.dig()
    match kind {
      :heap => @colony.sand.heap(near.spot)
      :scoop => @colony.sand.scoop(near.spot)
    }
  }
}

pub fn aim_current(heading: Heading) { @colony.flow.heading = heading }

pub fn turn_current(steps: Int) {
  aim_current((@colony.flow.heading + steps).floor_mod(current.heading_count))
}

pub fn set_strength(strength: Strength) { @colony.flow.strength = strength }
