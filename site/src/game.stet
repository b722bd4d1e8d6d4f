// The game that's being played on the page: its state, and the clock that drives it.
import widgets/toasts
import ./picture/camera { Point }
import ./picture/flashes
import ./picture/journeys
import ./picture/placement { Sheet }
import ./picture/scene { Scene }
import ./rules/aquarium { Aquarium, Digging }
import ./rules/colony { Colony }
import ./rules/current { Current, Heading, Strength }
import ./rules/hand { Hand }
import ./rules/progress
import ./rules/seabed { Spot }
import ./rules/visit
import ./saving

const beat_seconds = 1.0 / F64(visit.beats_per_second)

var playing = as_saved()
pub var scene = Scene {}

pub live colony = @playing.colony
pub live today = @playing.today
pub live last_night = @playing.last_night
pub live selected = @playing.selected
pub live is_day = @playing.phase == :day

pub live outlooks = @colony.outlooks()
pub live content_count = @outlooks.count(outlook => outlook.is_content())
pub live trust = @colony.trust()
pub live is_trust_growing = @colony.eels.any(one => one.trust.can_grow())
pub live stage = progress.stage(@content_count, @trust)

// The stage can slip back while the sand is being shaped, so only a new best is announced.
var best_stage = @stage

task celebrate {
  restart on @stage

  if Int(@stage) > Int(@best_stage) {
    @best_stage = @stage
    toasts.show("Your tank has become {@stage.title.lower_ascii()}.", kind: :success)
  }
}

fn as_saved() -> Aquarium { Aquarium(saving.latest) }

// It takes no colony, so that no other file can swap in any but the one that's saved.
pub fn follow_other_tab() {
  if not @playing.follow(saving.latest) { begin_afresh() }
}

pub fn start_over() {
  @playing.start_over()
  begin_afresh()
}

fn begin_afresh() {
  @scene = Scene {}
  @best_stage = @stage
}

pub fn advance(seconds: F64) {
  @scene.beat_fraction += seconds / beat_seconds
  while @scene.beat_fraction >= 1.0 {
    @scene.beat_fraction -= 1.0
    is_midnight = @playing.is_midnight()
    beat = @playing.tick()
    @scene.flashes.append(flashes.of_beat(beat, @colony))
    if is_midnight and @last_night is some(events) {
      @scene.journeys = journeys.of_night(events, @colony)
      @scene.since_midnight = 0.0
    }
  }

  @scene.advance(@colony, @today, @is_day, seconds)
}

pub fn note_painted(sheet: Sheet) {
  if @scene.sheet != sheet { @scene.sheet = sheet }
}

pub fn begin_night() { @playing.begin_night() }

// The spot on the bed that a hand is over, at a point of the picture.
pub fn spot_at(point: Point) -> Spot { camera.spot_at(@playing.ground(), point) }

pub fn set_hand(visitor: Hand?) { @playing.set_hand(visitor) }

pub fn start_digging(kind: Digging) { @playing.start_digging(kind) }

pub fn stop_digging() { @playing.stop_digging() }

pub fn aim_current(heading: Heading) { @playing.set_flow(Current { ..@colony.flow, heading }) }

pub fn turn_current(steps: Int) {
  aim_current((@colony.flow.heading + steps).floor_mod(current.heading_count))
}

pub fn set_strength(strength: Strength) { @playing.set_flow(Current { ..@colony.flow, strength }) }

pub fn select(index: Int?) { @playing.select(index) }
