// The tank's state, and the clock that drives it.
import storage
import widgets/toasts
import ./picture/camera { Point }
import ./picture/flashes
import ./picture/journeys
import ./picture/scene { Scene }
import ./rules/colony { Colony }
import ./rules/current { Heading, Strength }
import ./rules/hand { Hand }
import ./rules/night { Event }
import ./rules/progress
import ./rules/visit { Visit }

const beat_seconds = 1.0 / F64(visit.beats_per_second)

const dusk_beats = 10
const night_beats = 32

// Each holds how many beats it has left. The eels move at midnight, which ends the dusk.
type Phase = day | dusk(Int) | small_hours(Int)

live saved = storage.slot("colony", night.founders(), on.outside_change: follow_other_tab())

pub var colony = @saved.value
pub var today = Visit(@colony)
pub var scene = Scene {}
pub var last_night: List<Event>? = none

// The eel whose card is showing.
pub var selected: Int? = none

var phase = Phase.day
pub live is_day = @phase == :day

// What the hand does to the sand in each beat, for as long as it's pressed.
pub type Digging = heap | scoop
var digging: Digging? = none

pub live outlooks = @colony.outlooks()
pub live content_count = @outlooks.count(outlook => outlook.is_content())
pub live trust = @colony.trust()
pub live is_trust_growing = @colony.eels.any(one => one.trust.can_grow())
pub live stage = progress.stage(@content_count, @trust)
pub live advice = progress.advice(@colony, @today, @outlooks)

// The stage can slip back while the sand is being shaped, so only a new best is announced.
var best_stage = @stage

task celebrate {
  restart on @stage

  if Int(@stage) > Int(@best_stage) {
    @best_stage = @stage
    toasts.show("Your tank has become {@stage.title.lower_ascii()}.", kind: :success)
  }
}

task keep_saved {
  restart on @colony

  if @colony != @saved.value { @saved.set(@colony) }
}

// If the other tab is on the same day, the eels here carry on undisturbed.
fn follow_other_tab() {
  theirs = @saved.value
  if theirs.day == @colony.day and theirs.eels.size == @colony.eels.size {
    @colony = theirs
  } else {
    begin_with(theirs)
  }
}

pub fn start_over() { begin_with(night.founders()) }

fn begin_with(take other: Colony) {
  @colony = other
  @today = Visit(@colony)
  @scene = Scene {}
  @last_night = none
  @selected = none
  @phase = :day
  @digging = none
  @best_stage = @stage
}

pub fn advance(seconds: F64) {
  @scene.beat_fraction += seconds / beat_seconds
  while @scene.beat_fraction >= 1.0 {
    @scene.beat_fraction -= 1.0
    follow_the_clock()
    dig()
    beat = @today.beat(edit @colony)
    @scene.flashes.append(flashes.of_beat(beat, @colony))
  }

  @scene.advance(@colony, @today, @is_day, seconds)
}

pub fn begin_night() {
  if not @is_day { return }
  @today.turn_in(@colony, dusk_beats + night_beats)
  @phase = :dusk(dusk_beats)
}

fn follow_the_clock() {
  match @phase {
    :day => return
    :dusk(0) => pass_midnight()
    :dusk(left) => @phase = :dusk(left - 1)
    :small_hours(0) => @phase = :day
    :small_hours(left) => @phase = :small_hours(left - 1)
  }
}

fn pass_midnight() {
  events = night.pass(edit @colony)
  @today.turn_in(@colony, night_beats)
  @scene.journeys = journeys.of_night(events, @colony)
  @scene.since_midnight = 0.0
  @last_night = events
  @phase = :small_hours(night_beats)
}

// The stir comes from how far the hand is seen to move, so waving it in open water counts too.
pub fn move_hand(to: Point) {
  if not @is_day { return }
  spot = camera.spot_at(@colony.sand, to)
  if edit @today.visitor is some(near) and @scene.fingertip is some(from) {
    near.move_to(spot, ((to - from).length() / camera.scale(0.0)).round().to_int_clamped(0, 400))
  } else {
    @today.visitor = Hand { spot }
  }

  @scene.fingertip = to
}

pub fn withdraw_hand() {
  @today.visitor = none
  @scene.fingertip = none
}

// The first stroke comes at once, so that even the quickest click does something.
pub fn start_digging(kind: Digging) {
  @digging = kind
  dig()
}

pub fn stop_digging() { @digging = none }

fn dig() {
  kind = @digging else return
  if edit @today.visitor is some(near) {
    near.dig()
    match kind {
      :heap => @colony.sand.heap(near.spot)
      :scoop => @colony.sand.scoop(near.spot)
    }
  }
}

pub fn aim_current(heading: Heading) { @colony.flow.heading = heading }

pub fn turn_current(steps: Int) {
  aim_current((@colony.flow.heading + steps).floor_mod(current.heading_count))
}

pub fn set_strength(strength: Strength) { @colony.flow.strength = strength }

pub fn select(index: Int?) { @selected = index }
