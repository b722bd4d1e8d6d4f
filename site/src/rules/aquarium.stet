// All that's being played: the colony, the day's visit and the time of day. They're in one record
// so that nothing on the page can leave them out of step.
import ./colony { Colony, nobody_moved }
import ./current { Current }
import ./hand { Hand }
import ./night { Event }
import ./seabed { Sand }
import ./visit { Beat, Visit }

const dusk_beats = 10
const night_beats = 32

// Each holds how many beats it has left. The eels move at midnight, which ends the dusk.
pub type Phase = day | dusk(Int) | small_hours(Int)

// What the hand does to the sand in each beat, for as long as it's pressed.
pub type Digging = heap | scoop

// It lasts from a press to its release, and `ground` is the sand as it was at the press.
data Stroke { kind: Digging, ground: Sand }

pub type Aquarium {
  pub readonly colony: Colony,
  pub readonly today: Visit,
  pub readonly phase: Phase = :day,
  pub readonly last_night: List<Event>? = none,
  pub readonly selected: Int? = none,  // The eel whose card is showing.
  stroke: Stroke? = none,
}
  claim @today.nerves.size == @colony.eels.size
  claim if @selected is some(index) { 0 <= index < @colony.eels.size }
  // For as long as the diary is showing, each eel that it says moved is where that move ended.
  claim if @last_night is some(events) {
    every event in events {
      if event is :moved(move) {
        0 <= move.mover < @colony.eels.size and @colony.eels[move.mover].site == move.to
      }
    }
  }
  // Playing changes no burrow, and brings on no new day, except by the clock.
  claim every method except [tick, follow_the_clock, pass_midnight, follow, start_over] {
    nobody_moved(old @colony.eels, @colony.eels) and @colony.day == old @colony.day
  }
  // No speck that has left the water comes back, even overnight, until the colony is replaced.
  claim every method except [follow, start_over] {
    every id: Int {
      if (old @today.water).has_lost(id) { @today.water.has_lost(id) }
    }
  }
  // Nothing shifts the ground under a stroke.
  claim every method except [start_digging, stop_digging, follow, start_over] {
    @stroke == old @stroke
  }
  // Night never falls unasked.
  claim every method except [begin_night] {
    if old @phase == :day { @phase == :day }
  }

pub fn Aquarium.new(take settled: Colony) -> Aquarium {
  claim result.colony == old settled and result.phase == :day and result.last_night is none
  claim result.today.has_empty_wakes(result.colony)

  Aquarium { today: Visit(settled), colony: settled }
}

pub fn Aquarium.start_over(edit self) {
  claim @today.has_empty_wakes(@colony)

  self = Aquarium(night.founders())
}

// Takes on the colony that another tab has saved. If it has the same burrows on the same day, the
// eels here carry on undisturbed, and this returns true.
pub fn Aquarium.follow(edit self, take theirs: Colony) -> Bool {
  claim @colony == old theirs
  claim result == (@colony.day == old @colony.day and nobody_moved(old @colony.eels, @colony.eels))
  claim result or @last_night is none
  claim if result { @today.water == old @today.water } else { @today.has_empty_wakes(@colony) }

  if theirs.day == @colony.day and theirs.has_the_burrows_of(@colony) {
    @colony = theirs
    return true
  }

  self = Aquarium(theirs)
  false
}

pub fn Aquarium.is_midnight(self) -> Bool { @phase == :dusk(0) }

// A tenth of a second passes.
pub fn Aquarium.tick(edit self) -> Beat {
  claim (old self).led_to(self)

  @follow_the_clock()
  @dig()
  @today.beat(edit @colony)
}

// Burrows change only at midnight, which ends the dusk. Each eel then takes its best site, and the
// diary tells of each move.
pub spec fn Aquarium.led_to(self, next: Aquarium) -> Bool {
  if @phase == :dusk(0) {
    next.colony.day == @colony.day + 1
      and next.phase is :small_hours(_)
      and next.last_night is some(events)
      and night.tells_the_moves(events, @colony.eels, next.colony.eels)
      and night.justifies_the_moves(events, @colony, next.colony.eels)
      and night.have_had_turns(@colony.eels.size, @colony, next.colony.eels)
  } else {
    nobody_moved(@colony.eels, next.colony.eels)
      and next.colony.day == @colony.day
      and next.last_night == @last_night
      and (next.phase is :dusk(_)) == (@phase is :dusk(_))
  }
}

pub fn Aquarium.begin_night(edit self) {
  claim if old @phase == :day { @phase is :dusk(_) } else { @phase == old @phase }

  if @phase != :day { return }
  @today.turn_in(@colony, dusk_beats + night_beats)
  @phase = :dusk(dusk_beats)
}

fn Aquarium.follow_the_clock(edit self) {
  claim (old self).led_to(self)

  match @phase {
    :day => return
    :dusk(0) => @pass_midnight()
    :dusk(left) => @phase = :dusk(left - 1)
    :small_hours(0) => @phase = :day
    :small_hours(left) => @phase = :small_hours(left - 1)
  }
}

fn Aquarium.pass_midnight(edit self) {
  require @is_midnight()
  claim (old self).led_to(self)
  claim night.have_settled_well(old @colony.eels.size, @colony)

  @last_night = night.pass(edit @colony)
  @today.turn_in(@colony, night_beats)
  @phase = :small_hours(night_beats)
}

pub fn Aquarium.set_hand(edit self, visitor: Hand?) { @today.visitor = visitor }

// The sand that the hand is placed on. What a stroke has raised or lowered doesn't shift that
// stroke.
pub fn Aquarium.ground(self) -> Sand { @stroke?.ground else @colony.sand }

// The sand first moves at once, so that even the quickest click does something.
pub fn Aquarium.start_digging(edit self, kind: Digging) {
  claim @ground() == old @colony.sand

  @stroke = Stroke { kind, ground: @colony.sand }
  @dig()
}

pub fn Aquarium.stop_digging(edit self) { @stroke = none }

fn Aquarium.dig(edit self) {
  claim @phase == old @phase and @last_night == old @last_night

  kind = @stroke?.kind else return
  if edit @today.visitor is some(near) {
    near.dig()
    match kind {
      :heap => @colony.sand.heap(near.spot)
      :scoop => @colony.sand.scoop(near.spot)
    }
  }
}

pub fn Aquarium.set_flow(edit self, flow: Current) { @colony.flow = flow }

pub fn Aquarium.select(edit self, index: Int?) {
  require if index is some(chosen) { 0 <= chosen < @colony.eels.size }

  @selected = index
}
