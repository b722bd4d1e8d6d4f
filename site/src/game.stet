// The game that's being played on the page: its state, and the clock that drives it.
import json
import storage
import widgets/toasts
import ./picture/camera { Point }
import ./picture/flashes
import ./picture/journeys
import ./picture/placement { Sheet }
import ./picture/scene { Scene }
import ./rules/aquarium { Aquarium, Digging }
import ./rules/colony { Colony }
import ./rules/current { Current, Heading, Strength }
import ./rules/hand { Hand }
import ./rules/night
import ./rules/progress
import ./rules/visit

const beat_seconds = 1.0 / F64(visit.beats_per_second)

live saved = storage.slot("colony", night.founders(), on.outside_change: follow_other_tab())

// Once a save has failed, the slot ignores other tabs, and won't change what they've saved. So
// until a save works, their saves are noticed here, by how the storage differs from when it failed.
live other_tabs = storage.watch("colony", on.outside_change: if @saved.has_failed { save() })
var stored_at_failure: Text? = none

var playing = as_saved()
pub var scene = Scene {}

pub live colony = @playing.colony
pub live today = @playing.today
pub live last_night = @playing.last_night
pub live selected = @playing.selected
pub live is_day = @playing.phase == :day

pub live outlooks = @colony.outlooks()
pub live content_count = @outlooks.count(outlook => outlook.is_content())
pub live trust = @colony.trust()
pub live is_trust_growing = @colony.eels.any(one => one.trust.can_grow())
pub live stage = progress.stage(@content_count, @trust)

// The stage can slip back while the sand is being shaped, so only a new best is announced.
var best_stage = @stage

task celebrate {
  restart on @stage

  if Int(@stage) > Int(@best_stage) {
    @best_stage = @stage
    toasts.show("Your tank has become {@stage.title.lower_ascii()}.", kind: :success)
  }
}

task warn_if_unreadable {
  if @saved.is_unreadable {
    toasts.show(
      "Your saved colony couldn't be read, so this is a new tank.",
      kind: :warning,
      duration: 0s,
    )
  }
}

task keep_saved {
  restart on @colony

  if @colony != @saved.value { save() }
}

// A tab that has missed another's saves gives way to them, since they may hold days of play.
fn save() {
  if @saved.has_failed {
    @saved.set(saved_since_failure() else @colony)
  } else {
    (known, ours) = (copy @saved.value, copy @colony)
    @saved.change(newest => if newest == known { newest = copy ours })
  }

  if @saved.has_failed { @stored_at_failure = Storage.get(:local, "colony") }
  if @saved.value != @colony { follow_other_tab() }
}

fn saved_since_failure() -> Colony? {
  stored = try Storage.get(:local, "colony")
  if stored == @stored_at_failure { none } else { json.try_decode<Colony>(stored) }
}

fn as_saved() -> Aquarium { Aquarium(@saved.value) }

fn follow_other_tab() {
  if not @playing.follow(@saved.value) { begin_afresh() }
}

pub fn start_over() {
  @playing.start_over()
  begin_afresh()
}

fn begin_afresh() {
  @scene = Scene {}
  @best_stage = @stage
}

pub fn advance(seconds: F64) {
  @scene.beat_fraction += seconds / beat_seconds
  while @scene.beat_fraction >= 1.0 {
    @scene.beat_fraction -= 1.0
    is_midnight = @playing.is_midnight()
    beat = @playing.tick()
    @scene.flashes.append(flashes.of_beat(beat, @colony))
    if is_midnight and @last_night is some(events) {
      @scene.journeys = journeys.of_night(events, @colony)
      @scene.since_midnight = 0.0
    }
  }

  @scene.advance(@colony, @today, @is_day, seconds)
}

pub fn note_painted(sheet: Sheet) {
  if @scene.sheet != sheet { @scene.sheet = sheet }
}

pub fn begin_night() { @playing.begin_night() }

// The stir comes from how far the hand is seen to move, so waving it in open water counts too.
pub fn move_hand(to: Point) {
  if not @is_day { return }
  spot = camera.spot_at(@playing.ground(), to)
  var moved = Hand { spot }
  if @today.visitor is some(near) and @scene.fingertip is some(from) {
    moved = near
    moved.move_to(spot, ((to - from).length() / camera.scale(0.0)).round().to_int_clamped(0, 400))
  }

  @playing.set_hand(moved)
  @scene.fingertip = to
}

// The hand's next move is measured from here, so this much of it stirs nothing.
pub fn shift_fingertip(way: Point) { @scene.fingertip = @scene.fingertip.map(tip => tip + way) }

pub fn withdraw_hand() {
  @playing.set_hand(none)
  @scene.fingertip = none
}

pub fn start_digging(kind: Digging) { @playing.start_digging(kind) }

pub fn stop_digging() { @playing.stop_digging() }

pub fn aim_current(heading: Heading) { @playing.set_flow(Current { ..@colony.flow, heading }) }

pub fn turn_current(steps: Int) {
  aim_current((@colony.flow.heading + steps).floor_mod(current.heading_count))
}

pub fn set_strength(strength: Strength) { @playing.set_flow(Current { ..@colony.flow, strength }) }

pub fn select(index: Int?) { @playing.select(index) }
