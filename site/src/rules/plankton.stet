// The food in the water. Every speck that's drawn is one of these, and it can be eaten just once.
import ./current { Current, Place }
import ./seabed { Sand }

// Specks enter this far upstream of the middle of the bed, and leave as far downstream. That's
// beyond the corners, whichever way the water flows.
pub const extent = 1200

// They fill the layer that a mouth could be in.
const lowest = current.mouth_height - current.upward_reach
const layer = seabed.highest_sand + 2 * current.upward_reach

// One speck enters for each this many units that the water moves.
const gap = 5
const longest_lag = 400

pub data Speck { id: Int, place: Place }

// `eater` is a position in the list of mouths.
pub data Catch { speck: Speck, eater: Int }

pub type Plankton { pub readonly specks: List<Speck>, pub readonly next_id: Int }
  // No two specks share an id, and an id is never used again.
  claim every speck in @specks { speck.id < @next_id }
  claim every later in 0..@specks.size {
    every earlier in 0..later { @specks[earlier].id < @specks[later].id }
  }

// Whether a speck has been in the water, and has left it.
pub spec fn Plankton.has_lost(self, id: Int) -> Bool {
  id < @next_id and every speck in @specks { speck.id != id }
}

// The water starts out full, apart from the wakes of the mouths and the dunes.
pub fn Plankton.new(flow: Current, sand: Sand, mouths: [Place]) -> Plankton {
  count = 2 * extent / gap
  scattered = List.filled_by(count, id => new_speck(id, extent - id * gap))
  specks = scattered.filter(speck => has_clear_way(speck.place, flow, sand, mouths))
  Plankton { specks, next_id: count }
}

// Whether a speck could have drifted to a place without passing through a mouth's reach or sand.
fn has_clear_way(to: Place, flow: Current, sand: Sand, mouths: [Place]) -> Bool {
  if mouths.any(mouth => mouth.along < to.along and to.is_in_line_with(mouth)) { return false }
  for along in -extent..=to.along {
    if flow.is_in_sand(sand, Place { ..to, along }) { return false }
  }

  true
}

// These strides scatter the specks evenly, so no eel goes hungry by bad luck. Each also lags by its
// own amount, or they would march in ranks.
fn new_speck(id: Int, along: Int) -> Speck {
  period = 10_007
  turn = id.floor_mod(period)
  across = turn * 7554 % period * 2 * extent / period - extent
  height = turn * 5702 % period * layer / period + lowest
  lag = turn * turn * 4801 % period * longest_lag / period
  Speck { id, place: Place { along: along - lag, across, height } }
}

// Lets in the specks that arrive during one beat.
pub fn Plankton.replenish(edit self, flow: Current) {
  // Nothing that has been eaten ever comes back.
  claim @next_id >= old @next_id
  claim every speck in @specks { (old @specks).has(speck) or speck.id >= old @next_id }
  claim every speck in old @specks { @specks.has(speck) }

  // A new speck enters upstream of every mouth, so none appears in an eel's wake.
  claim every speck in @specks { (old @specks).has(speck) or speck.place.along <= -1200 }

  for i in 0..flow.strength.speed / gap { @add(-extent - i * gap) }
}

fn Plankton.add(edit self, along: Int) {
  @specks.push(new_speck(@next_id, along))
  @next_id += 1
}

// Moves the water on by one beat. A mouth is none while its eel is hiding.
pub fn Plankton.drift(edit self, flow: Current, sand: Sand, mouths: [Place?]) -> List<Catch> {
  // A speck goes to the first mouth in its way.
  claim every caught in result {
    (old @specks).has(caught.speck)
      and first_mouth(caught.speck.place, flow.strength.speed, mouths) == caught.eater
  }

  claim every speck in old @specks {
    if first_mouth(speck.place, flow.strength.speed, mouths) is some(eater) {
      result.has(Catch { speck, eater })
    }
  }

  claim every speck in old @specks {
    every mouth in mouths {
      if mouth is some(at) and meets(speck.place, flow.strength.speed, at) {
        any caught in result { caught.speck == speck }
      }
    }
  }

  // A speck that's caught feeds one eel, and is no longer in the water for any other.
  claim every later in 0..result.size {
    every earlier in 0..later { result[earlier].speck.id != result[later].speck.id }
  }

  claim every caught in result {
    every speck in @specks { speck.id != caught.speck.id }
  }

  // No speck is new, and none has slipped past a mouth.
  claim @next_id == old @next_id
  claim every speck in @specks {
    any before in old @specks {
      speck == carried(before, flow)
        and first_mouth(before.place, flow.strength.speed, mouths) is none
    }
  }

  var catches = List<Catch>(), adrift = List<Speck>()
  for speck in @specks {
    if first_mouth(speck.place, flow.strength.speed, mouths) is some(eater) {
      catches.push(Catch { speck, eater })
    } else {
      moved = carried(speck, flow)
      if moved.place.along <= extent and not flow.is_in_sand(sand, moved.place) {
        adrift.push(moved)
      }
    }
  }

  @specks = adrift
  catches
}

fn carried(speck: Speck, flow: Current) -> Speck {
  Speck { ..speck, place: Place { ..speck.place, along: speck.place.along + flow.strength.speed } }
}

// The first mouth that a speck would meet in drifting `distance` further.
pub fn first_mouth(from: Place, distance: Int, mouths: [Place?]) -> Int? {
  claim (result is none) == not mouths.any(mouth => mouth is some(at) and meets(from, distance, at))
  claim if result is some(eater) {
    0 <= eater < mouths.size
      and mouths[eater] is some(winner)
      and meets(from, distance, winner)
      and every mouth in mouths {
        if mouth is some(other) and meets(from, distance, other) { winner.along <= other.along }
      }
  }

  var first: (Int, Place)? = none
  for i, mouth in mouths {
    at = mouth else continue
    if not meets(from, distance, at) { continue }
    if first is some((_, leader)) and not at.is_ahead_of(leader) { continue }
    first = (i, at)
  }

  first.map(((i, _)) => i)
}

pub fn meets(from: Place, distance: Int, mouth: Place) -> Bool {
  from.along <= mouth.along < from.along + distance and from.is_in_line_with(mouth)
}
