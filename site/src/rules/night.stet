// What happens between one visit and the next: courtship, moves and arrivals.
import ./colony { Colony, is_vacancy, nobody_loses, only_eels_changed }
import ./eel { Eel, Species, Trust }
import ./needs { Need }
import ./seabed { Site }
import ./sight

const days_between_broods = 3

// `reason` is none for an eel that gained nothing but nearness to its mate.
pub data Move { mover: Int, from: Site, to: Site, reason: Need? }

// Each Int is an eel's position in the colony.
pub type Event =
  | paired(first: Int, second: Int)
  | moved(Move)
  | stuck(resident: Int)
  | hatched(child: Int, parent: Int)
  | arrived(newcomer: Int)
  | childless(first: Int, second: Int)  // Their young was due, and found no vacancy.
  | drifted_on                          // So was a newcomer.

// The first eels have settled too close together, and mostly in one another's wakes.
pub fn founders() -> Colony {
  var founded = Colony.empty()
  for (species, column, row) in [
    (Species.spotted, 7, 3),
    (Species.splendid, 10, 2),
    (Species.spotted, 11, 6),
    (Species.freckled, 12, 6),
    (Species.splendid, 14, 4),
    (Species.spotted, 5, 7),
    (Species.freckled, 15, 7),
  ] {
    _ = founded.admit(Eel { species, site: Site { column, row } })
  }

  founded
}

// Whether the events tell of just the moves that took the eels from their burrows at dusk to their
// burrows at dawn. Each eel has at most one, which goes straight from the one to the other.
pub spec fn tells_the_moves(events: [Event], dusk: [Eel], dawn: [Eel]) -> Bool {
  dusk.size <= dawn.size
    and (every event in events {
      if event is :moved(move) {
        0 <= move.mover < dusk.size
          and move.from == dusk[move.mover].site
          and move.to == dawn[move.mover].site
          and move.from != move.to
      }
    })
    and (every i, one in dusk {
      events.count(event => event is :moved(move) and move.mover == i)
        == if dawn[i].site == one.site { 0 } else { 1 }
    })
}

// Whether `seen` is the tank as an eel finds it when its turn comes. The night's new pair has
// formed, the older eels are where they'll be at dawn, and the rest are where they were at dusk.
pub spec fn is_at_turn(seen: Colony, turn: Int, dusk: Colony, dawn: [Eel]) -> Bool {
  seen.sand == dusk.sand
    and seen.flow == dusk.flow
    and seen.eels.size == dusk.eels.size
    and dusk.eels.size <= dawn.size
    and every i, one in seen.eels {
      one.mate == dawn[i].mate
        and one.site == if i < turn { dawn[i].site } else { dusk.eels[i].site }
    }
}

// Whether a move is to a free site that the eel expects to be better, for the reason that's given.
// One that's put down to a mate ends nearer to that mate, and gives up nothing for it.
pub spec fn is_justified(move: Move, seen: Colony) -> Bool {
  opaque
  0 <= move.mover < seen.eels.size
    and (every other in seen.eels { other.site != move.to })
    and seen.appeal(move.mover, move.to) > seen.appeal(move.mover, move.from)
    and needs.is_chief_gain(
      move.reason,
      seen.outlook_at(move.mover, move.from),
      seen.outlook_at(move.mover, move.to),
    )
    and if move.reason is none {
      seen.eels[move.mover].mate is some(mate)
        and move.to.distance(seen.eels[mate].site) < move.from.distance(seen.eels[mate].site)
        and seen.outlook_at(move.mover, move.to) == seen.outlook_at(move.mover, move.from)
    }
}

pub spec fn justifies_the_moves(events: [Event], dusk: Colony, dawn: [Eel]) -> Bool {
  every event in events {
    if event is :moved(move) {
      any seen: Colony {
        is_at_turn(seen, move.mover, dusk, dawn) and is_justified(move, seen)
      }
    }
  }
}

// Whether an eel ends up at the best site that's worth taking, or stays because none is.
pub spec fn is_best_choice(chosen: Site, index: Int, seen: Colony) -> Bool {
  opaque
  if not 0 <= index < seen.eels.size { return false }
  has_moved = chosen != seen.eels[index].site
  (not has_moved or colony.is_worth_taking(seen, index, chosen)) and every site: Site {
    if colony.is_worth_taking(seen, index, site) {
      has_moved and seen.appeal(index, site) <= seen.appeal(index, chosen)
    }
  }
}

pub spec fn have_had_turns(count: Int, dusk: Colony, dawn: [Eel]) -> Bool {
  count <= dawn.size and every i in 0..count {
    any seen: Colony {
      is_at_turn(seen, i, dusk, dawn) and is_best_choice(dawn[i].site, i, seen)
    }
  }
}

// Whether the events tell of each new eel once, in order, and of no other.
pub spec fn tells_of_the_new(events: [Event], first: Int, end: Int) -> Bool {
  told = events.filter(event => event is :hatched(_, _) | :arrived(_))
  told.size == end - first and every i, event in told {
    event is :hatched(added, _) | :arrived(added) and added == first + i
  }
}

// Whether each eel from `first` on is content at dawn, and took a vacancy in the tank as it found
// it, where every eel still has all that it had just before that one came.
pub spec fn have_settled_well(first: Int, dawn: Colony) -> Bool {
  opaque
  first >= 0 and every new in first..dawn.eels.size {
    colony.is_content(dawn, new) and any found: Colony {
      found.eels.size == new
        and is_undisturbed(found, dawn)
        and is_vacancy(found, dawn.eels[new].site)
        and nobody_loses(found, dawn, mover: none)
    }
  }
}

// Whether an eel is said to be turned away only from a tank that isn't full and has no vacancy
// left.
pub spec fn turns_away_fairly(events: [Event], dawn: Colony) -> Bool {
  every event in events {
    if event is :childless(_, _) | :drifted_on {
      dawn.eels.size < 36 and every site: Site { not is_vacancy(dawn, site) }
    }
  }
}

// Returns what happened, in order.
pub fn pass(edit tank: Colony) -> List<Event> {
  spec dusk = old tank
  claim tank.eels.size >= dusk.eels.size  // No eel is ever lost.
  claim tank.day == dusk.day + 1 and tank.sand == dusk.sand and tank.flow == dusk.flow
  claim tells_the_moves(result, dusk.eels, tank.eels)
  claim justifies_the_moves(result, dusk, tank.eels)
  claim have_had_turns(dusk.eels.size, dusk, tank.eels)

  claim tells_of_the_new(result, dusk.eels.size, tank.eels.size)
  claim have_settled_well(dusk.eels.size, tank) and turns_away_fairly(result, tank)

  // Courtship and arrivals go by the day that has just ended, before anyone has moved.
  is_thriving =
    List.filled_by(tank.eels.size, i => tank.eels[i].is_fed() and tank.outlook(i).is_content())

  parents = positions(tank).filter(i => is_ready_to_spawn(tank, i, is_thriving))
  var events = List<Event>()
  if nearest_couple(tank, is_thriving) is some((first, second)) {
    tank.pair(first, second)
    events.push(:paired(first, second))
  }

  spec courted = tank
  moves = resettle_everyone(edit tank)
  spec resettled = tank
  tank.begin_next_day()
  arrivals = add_eels(edit tank, parents, is_inviting(is_thriving))

  // Neither the morning nor the new eels change what each eel saw at its turn.
  prove every seen: Colony {
    every turn in 0..dusk.eels.size {
      if is_at_turn(seen, turn, courted, resettled.eels) { is_at_turn(seen, turn, dusk, tank.eels) }
    }
  }

  prove justifies_the_moves(moves, dusk, tank.eels)
  events + moves + arrivals
}

fn positions(tank: Colony) -> List<Int> { List.filled_by(tank.eels.size, i => i) }

// The eels take turns, oldest first, and each sees where those before it have gone.
fn resettle_everyone(edit tank: Colony) -> List<Event> {
  spec dusk = old tank
  claim tank.eels.size == dusk.eels.size and only_eels_changed(dusk, tank)
  claim every i, one in dusk.eels { tank.eels[i] == Eel { ..one, site: tank.eels[i].site } }
  claim tells_the_moves(result, dusk.eels, tank.eels)
  claim justifies_the_moves(result, dusk, tank.eels)
  claim have_had_turns(dusk.eels.size, dusk, tank.eels)
  claim every event in result { event is :moved(_) | :stuck(_) }

  var events = List<Event>()
  for i in 0..tank.eels.size {
    invariant only_eels_changed(dusk, tank)
    invariant every j, one in dusk.eels { j < i or tank.eels[j].site == one.site }
    invariant every event in events {
      if event is :moved(move) { move.mover < i }
    }

    // The tank just before each turn is the one that its eel saw.
    invariant justifies_the_moves(events, dusk, tank.eels)
    invariant have_had_turns(i, dusk, tank.eels)

    if take_turn(edit tank, i) is some(event) { events.push(event) }
  }

  events
}

fn take_turn(edit tank: Colony, index: Int) -> Event? {
  require 0 <= index < tank.eels.size
  spec was = old tank
  spec home = was.eels[index].site

  // Every move is told, with a reason that the eel expected to gain by it.
  claim (result is some(:moved(_))) == (tank.eels[index].site != home)
  claim if result is some(:moved(move)) {
    move.mover == index
      and move.from == home
      and move.to == tank.eels[index].site
      and is_justified(move, was)
  }

  claim is_best_choice(tank.eels[index].site, index, was)
  claim result is none | some(:moved(_) | :stuck(_))

  // Nothing else changes.
  claim tank.eels.size == was.eels.size and only_eels_changed(was, tank)
  claim tank.eels[index] == Eel { ..was.eels[index], site: tank.eels[index].site }
  claim every i, other in was.eels { i == index or tank.eels[i] == other }

  before = copy tank
  had = before.outlook(index)
  if not tank.resettle(index) {
    return if had.is_content() { none } else { :stuck(index) }
  }

  (from, to) = (before.eels[index].site, tank.eels[index].site)
  reason = before.outlook_at(index, to).chief_gain_over(had)
  proof if reason is none { colony.only_a_mate_draws_it(before, index, to) }
  :moved(Move { mover: index, from, to, reason })
}

// The nearest two single adults of one kind, who are thriving and can see each other.
fn nearest_couple(tank: Colony, is_thriving: [Bool]) -> (Int, Int)? {
  singles = positions(tank).filter(
    i => is_thriving[i] and tank.eels[i].mate is none and not tank.eels[i].is_young(tank.day)
  )

  couples = singles.flat_map(first => singles.map(second => (first, second)))
  couples
    .filter(((first, second)) => is_match(tank, tank.eels[first], tank.eels[second]))
    .min_by(((first, second)) => tank.eels[first].site.distance(tank.eels[second].site))
}

fn is_match(tank: Colony, a: Eel, b: Eel) -> Bool {
  a.species == b.species and sight.can_see(tank.sand, a.site, b.site)
}

// The elder of a pair stands for both.
fn is_ready_to_spawn(tank: Colony, index: Int, is_thriving: [Bool]) -> Bool {
  parent = tank.eels[index]
  mate = parent.mate else return false
  if parent.last_brood is some(day) and tank.day + 1 - day < days_between_broods { return false }
  index < mate
    and is_thriving[index]
    and is_thriving[mate]
    and parent.site.is_beside(tank.eels[mate].site)
}

// Whether the eels that were there are in the same burrows with the same mates, in the same tank.
pub spec fn is_undisturbed(before: Colony, after: Colony) -> Bool {
  only_eels_changed(before, after)
    and after.eels.size >= before.eels.size
    and every i, one in before.eels {
      after.eels[i].site == one.site and after.eels[i].mate == one.mate
    }
}

// The young hatch, and then a passing eel may stop. Each needs a vacancy, and counts those who have
// just settled. Once the tank is full, nobody else is due.
fn add_eels(edit tank: Colony, parents: [Int], is_open: Bool) -> List<Event> {
  spec was = old tank
  claim is_undisturbed(was, tank)
  claim tells_of_the_new(result, was.eels.size, tank.eels.size)
  claim every event in result { event is not :moved(_) }
  claim have_settled_well(was.eels.size, tank) and turns_away_fairly(result, tank)

  var events = List<Event>(), vacancies = tank.vacancies()
  for parent in parents {
    invariant every site: Site { vacancies.has(site) == is_vacancy(tank, site) }

    // Once one eel is turned away there's no vacancy, so nobody settles after it.
    invariant have_settled_well(was.eels.size, tank) and turns_away_fairly(events, tank)

    if tank.is_full() { break }
    home = tank.eels[parent].site
    if vacancies.min_by(site => (site.distance(home), site.row, site.column)) is some(site) {
      spec found = tank
      events.push(hatch(edit tank, parent, site))
      proof one_more_settles_well(was.eels.size, found, tank, site)
      vacancies = tank.vacancies()
    } else {
      events.push(:childless(parent, tank.eels[parent].mate else panic("a parent has a mate")))
    }
  }

  if is_open and not tank.is_full() {
    if vacancies.min_by(site => whim(site, tank.day)) is some(site) {
      spec found = tank
      events.push(welcome(edit tank, site))
      proof one_more_settles_well(was.eels.size, found, tank, site)
    } else {
      events.push(:drifted_on)
    }
  }

  events
}

spec fn has_gained_an_eel(before: Colony, after: Colony, site: Site) -> Bool {
  is_undisturbed(before, after)
    and after.eels.size == before.eels.size + 1
    and after.eels[before.eels.size].site == site
    and after.eels[before.eels.size].mate is none
}

// An eel that takes a vacancy costs nobody anything, so those who came before it stay content.
proof fn one_more_settles_well(first: Int, before: Colony, after: Colony, site: Site) {
  require have_settled_well(first, before) and is_vacancy(before, site)
  require has_gained_an_eel(before, after, site)

  claim have_settled_well(first, after)

  colony.a_vacancy_suits_any_eel(before, after, site)
  prove every found: Colony {
    if nobody_loses(found, before, mover: none) { nobody_loses(found, after, mover: none) }
  } by {
    colony.no_losses_add_up(found, before, after)
  }

  prove every new in first..before.eels.size { colony.is_content(after, new) }
}

// A young eel learns most of its parent's trust.
fn hatch(edit tank: Colony, index: Int, site: Site) -> Event {
  claim has_gained_an_eel(old tank, tank, site) and result == :hatched(old tank.eels.size, index)

  parent = tank.eels[index]
  trust = Trust(parent.trust.level() * 3 / 4)
  settle(edit tank, Eel { species: parent.species, site, trust, hatched: tank.day })
  tank.record_brood(index)
  :hatched(tank.eels.size - 1, index)
}

// A passing eel stops if at least half of the colony is thriving.
fn is_inviting(is_thriving: [Bool]) -> Bool { 2 * is_thriving.count(it => it) >= is_thriving.size }

fn welcome(edit tank: Colony, site: Site) -> Event {
  claim has_gained_an_eel(old tank, tank, site) and result == :arrived(old tank.eels.size)

  species = Species.all[tank.day % Species.all.size]
  settle(edit tank, Eel { species, site, trust: Trust(tank.trust() / 2) })
  :arrived(tank.eels.size - 1)
}

fn settle(edit tank: Colony, one: Eel) {
  if not tank.admit(one) { panic("a vacancy is free, and a full tank has none") }
}

// An order of the sites that looks random, and differs from day to day.
fn whim(site: Site, day: Int) -> Int {
  (site.column * 73 + site.row * 151 + day % 1000 * 37).pow(2) % 241
}
