// A day in the tank, a tenth of a second at a time.
import ./alarm { Nerve }
import ./colony { Colony, nobody_moved, only_eels_changed }
import ./current { Place }
import ./eel { Eel }
import ./hand { Hand }
import ./plankton { Catch, Plankton, Speck }
import ./sight

pub const beats_per_second = 10

// A content eel gains a point of trust this often, and an unhappy one half as often.
const beats_to_warm = 5

pub type Visit {
  pub readonly water: Plankton,
  pub readonly nerves: List<Nerve>,  // One for each eel.
  pub visitor: Hand? = none,
  beats: Int = 0,
}
  // A speck that has left the water never comes back. With `beat`'s claims, none is eaten twice.
  claim every method {
    every id: Int {
      if (old @water).has_lost(id) { @water.has_lost(id) }
    }
  }

// One eel bolted because it saw another do so.
pub data Warning { from: Int, to: Int }

// What happened in a beat, for the picture to show.
pub data Beat { catches: List<Catch>, warnings: List<Warning> }

// At first every eel is still in its burrow.
pub fn Visit.new(tank: Colony) -> Visit {
  claim result.has_empty_wakes(tank)

  mouths = tank.eels.map(one => tank.flow.mouth_at(tank.sand, one.site))
  Visit { water: Plankton(tank.flow, tank.sand, mouths), nerves: asleep(tank, 0) }
}

// Whether no speck is where it could have got only by passing through an eel's reach or through
// sand.
pub spec fn Visit.has_empty_wakes(self, tank: Colony) -> Bool {
  every speck in @water.specks {
    (every i in 0..tank.eels.size { not is_behind(speck.place, mouth_of(tank, i)) })
      and every along in -1200..=speck.place.along {
        not tank.flow.is_in_sand(tank.sand, Place { ..speck.place, along })
      }
  }
}

spec fn is_behind(place: Place, mouth: Place) -> Bool {
  mouth.along < place.along
    and -90 <= place.across - mouth.across < 90
    and -60 <= place.height - mouth.height < 60
}

// Every eel goes down for at least this many beats. It's no fright, so it alarms nobody.
pub fn Visit.turn_in(edit self, tank: Colony, beats: Int) { @nerves = asleep(tank, beats) }

fn asleep(tank: Colony, beats: Int) -> List<Nerve> {
  List.filled_by(tank.eels.size, i => Nerve.hiding(beats + alarm.patience(i)))
}

pub fn Visit.out_count(self) -> Size { @nerves.count(nerve => nerve is :out) }

pub fn Visit.beat(edit self, edit tank: Colony) -> Beat {
  require @nerves.size == tank.eels.size
  proved require @nerves.size == tank.eels.size
  spec before = old tank
  spec was = old @nerves
  spec visitor = old @visitor

  // An eel ducks only for a hand that's near, or for a bolting neighbor when each can see the
  // other.
  claim every i, watcher in before.eels {
    if was[i] is :out and @nerves[i] is not :out {
      (alarm.is_frightened(before, visitor, i)
          and visitor is some(near)
          and hand.may_frighten(near, watcher))
        or any j, other in before.eels {
          was[j] is :bolting(_) and sight.can_see(before.sand, watcher.site, other.site)
        }
    }
  }

  // It does bolt for the hand, a neighbor's panic or its mate, and an eel that's already down
  // doesn't.
  claim every i in 0..was.size {
    (@nerves[i] is :bolting(_))
      == (was[i] is :out
        and (alarm.is_frightened(before, visitor, i) or alarm.is_alarmed(before, was, i)))
  }

  // A single eel bolts just for the hand or a neighbor's panic.
  claim every i, one in before.eels {
    if one.mate is none {
      (@nerves[i] is :bolting(_))
        == (was[i] is :out
          and (alarm.is_frightened(before, visitor, i)
            or any from in 0..was.size { alarm.warns(before, was, from, i) }))
    }
  }

  // Each warning runs from an eel that was bolting, to one that could see it and has now bolted.
  claim every warning in result.warnings {
    alarm.alarms(before, was, warning.from, warning.to)
      and was[warning.to] is :out
      and @nerves[warning.to] is :bolting(_)
  }

  // An eel gets one warning if it bolts without being frightened by the hand, and otherwise none.
  claim every i in 0..was.size {
    result.warnings.count(warning => warning.to == i)
      == if @nerves[i] is :bolting(_) and not alarm.is_frightened(before, visitor, i) {
        1
      } else {
        0
      }
  }

  // An eel is bolting for just one beat, so it pays for each bolt once.
  claim charges_for_bolts(@nerves, before.eels, tank.eels)

  // Eels feed without leaving their burrows, and not while they're hiding.
  claim nobody_moved(before.eels, tank.eels) and only_eels_changed(before, tank)
  claim @nerves.size == was.size
  claim every caught in result.catches { @nerves[caught.eater] is :out }

  // A speck goes to an eel that it has drifted up to, and to the one that's furthest upstream.
  claim every caught in result.catches {
    reaches(caught.speck, before, caught.eater) and every i, nerve in @nerves {
      if nerve is :out and reaches(caught.speck, before, i) {
        mouth_of(before, caught.eater).along <= mouth_of(before, i).along
      }
    }
  }

  // No speck drifts past an eel that's out.
  claim every speck in (old @water).specks {
    every i, nerve in @nerves {
      if nerve is :out and reaches(speck, before, i) {
        any caught in result.catches { caught.speck == speck }
      }
    }
  }

  // A speck that's caught hadn't been caught before, feeds one eel, and has now left the water.
  claim every caught in result.catches {
    not (old @water).has_lost(caught.speck.id) and @water.has_lost(caught.speck.id)
  }

  claim every later in 0..result.catches.size {
    every earlier in 0..later {
      result.catches[earlier].speck.id != result.catches[later].speck.id
    }
  }

  // An eel's meals rise by just its own catches, until it's full.
  claim every i, one in before.eels {
    tank.eels[i].meals
      == min(one.meals + result.catches.count(caught => caught.eater == i), eel.appetite)
  }

  warnings = @warnings(tank)
  @nerves = List.filled_by(@nerves.size, i => alarm.react(tank, @nerves, @visitor, i))
  @beats += 1
  @update_trust(edit tank)
  if edit @visitor is some(near) { near.settle() }

  @water.replenish(tank.flow)
  catches = @water.drift(tank.flow, tank.sand, @mouths(tank))
  serve(edit tank, catches)
  Beat { catches, warnings }
}

// Whether each eel that's bolting has lost two points of the day's trust, or all that it had, and
// no other trust is lost.
spec fn charges_for_bolts(nerves: [Nerve], before: [Eel], after: [Eel]) -> Bool {
  before.size == nerves.size and after.size == nerves.size and every i, nerve in nerves {
    after[i].trust.earned == before[i].trust.earned
      and if nerve is :bolting(_) {
        after[i].trust.today == max(before[i].trust.today - 2, 0)
      } else {
        after[i].trust.today >= before[i].trust.today
      }
  }
}

pub spec fn mouth_of(tank: Colony, index: Int) -> Place {
  require 0 <= index < tank.eels.size

  tank.flow.mouth_at(tank.sand, tank.eels[index].site)
}

// Whether a speck's drift in the next beat takes it within reach of an eel.
pub spec fn reaches(speck: Speck, tank: Colony, index: Int) -> Bool {
  if not 0 <= index < tank.eels.size { return false }
  (place, mouth) = (speck.place, mouth_of(tank, index))
  0 <= mouth.along - place.along < tank.flow.strength.speed
    and -90 <= place.across - mouth.across < 90
    and -60 <= place.height - mouth.height < 60
}

fn serve(edit tank: Colony, catches: [Catch]) {
  spec before = old tank
  claim nobody_moved(before.eels, tank.eels) and only_eels_changed(before, tank)
  claim every i, one in before.eels {
    tank.eels[i].meals == min(one.meals + catches.count(caught => caught.eater == i), eel.appetite)
  }

  claim every i, one in before.eels { tank.eels[i].trust == one.trust }

  for caught in catches { tank.feed(caught.eater) }
}

pub fn Visit.mouths(self, tank: Colony) -> List<Place?> {
  require @nerves.size == tank.eels.size
  claim result.size == @nerves.size
  claim every i, nerve in @nerves {
    result[i] == if nerve is :out { some(mouth_of(tank, i)) } else { none }
  }

  List.filled_by(@nerves.size, i => if @nerves[i] is :out {
    some(tank.flow.mouth_at(tank.sand, tank.eels[i].site))
  } else {
    none
  })
}

spec fn Visit.heeds_a_neighbor(self, tank: Colony, index: Int) -> Bool {
  require @nerves.size == tank.eels.size and 0 <= index < @nerves.size

  @nerves[index] is :out
    and not alarm.is_frightened(tank, @visitor, index)
    and alarm.is_alarmed(tank, @nerves, index)
}

fn Visit.warnings(self, tank: Colony) -> List<Warning> {
  require @nerves.size == tank.eels.size
  claim every warning in result {
    alarm.alarms(tank, @nerves, warning.from, warning.to)
      and @nerves[warning.to] is :out
      and not alarm.is_frightened(tank, @visitor, warning.to)
  }

  claim every i in 0..@nerves.size {
    result.count(warning => warning.to == i) == if @heeds_a_neighbor(tank, i) { 1 } else { 0 }
  }

  var warnings = List<Warning>()
  for i, nerve in @nerves {
    invariant every j in 0..@nerves.size {
      warnings.count(warning => warning.to == j)
        == if j < i and @heeds_a_neighbor(tank, j) { 1 } else { 0 }
    }

    if nerve is not :out or alarm.is_frightened(tank, @visitor, i) { continue }
    if alarm.alarm_seen(tank, @nerves, i) is some((from, _)) {
      warnings.push(Warning { from, to: i })
    }
  }

  warnings
}

fn Visit.update_trust(self, edit tank: Colony) {
  require @nerves.size == tank.eels.size
  claim nobody_moved(old tank.eels, tank.eels) and only_eels_changed(old tank, tank)
  claim every i, one in old tank.eels { tank.eels[i].meals == one.meals }
  claim charges_for_bolts(@nerves, old tank.eels, tank.eels)

  for i, nerve in @nerves {
    invariant charges_for_bolts(@nerves[..i], (old tank.eels)[..i], tank.eels[..i])
    invariant every j in i..@nerves.size { tank.eels[j].trust == (old tank.eels)[j].trust }

    if nerve is :bolting(_) { tank.frighten(i) }
    if nerve is :out and @is_warming(tank, i) { tank.reassure(i) }
  }
}

fn Visit.is_warming(self, tank: Colony, index: Int) -> Bool {
  near = @visitor else return false
  turn = @beats + index
  turn % beats_to_warm == 0
    and tank.eels[index].trust.can_grow()
    and near.keeps_company(tank.eels[index])
    and (turn % (2 * beats_to_warm) == 0 or tank.outlook(index).is_content())
}
