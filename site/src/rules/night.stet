// What happens between one visit and the next: courtship, moves and arrivals.
import ./colony { Colony }
import ./eel { Eel, Species, Trust }
import ./needs { Company, Need }
import ./seabed { Site }
import ./sight

const days_between_broods = 3

// `reason` is none for an eel that gained nothing but nearness to its mate.
pub data Move { mover: Int, from: Site, to: Site, reason: Need? }

// Each Int is an eel's position in the colony.
pub type Event =
  | paired(first: Int, second: Int)
  | moved(Move)
  | stuck(resident: Int, complaint: Need)
  | hatched(child: Int, parent: Int)
  | arrived(newcomer: Int)

// The first eels have settled too close together, and mostly in one another's wakes.
pub fn founders() -> Colony {
  var founded = Colony.empty()
  for (species, column, row) in [
    (Species.spotted, 7, 3),
    (Species.splendid, 10, 2),
    (Species.spotted, 11, 6),
    (Species.freckled, 12, 6),
    (Species.splendid, 14, 4),
    (Species.spotted, 5, 7),
    (Species.freckled, 15, 7),
  ] {
    _ = founded.admit(Eel { species, site: Site { column, row } })
  }

  founded
}

// Returns what happened, in order.
pub fn pass(edit tank: Colony) -> List<Event> {
  claim tank.eels.size >= old tank.eels.size  // No eel is ever lost.

  // Courtship and arrivals go by the day that has just ended, before anyone has moved.
  is_thriving =
    List.filled_by(tank.eels.size, i => tank.eels[i].is_fed() and tank.outlook(i).is_content())

  parents = positions(tank).filter(i => is_ready_to_spawn(tank, i, is_thriving))
  var events = List<Event>()
  if nearest_couple(tank, is_thriving) is some((first, second)) {
    tank.pair(first, second)
    events.push(:paired(first, second))
  }

  events.append(resettle_everyone(edit tank))
  tank.begin_next_day()
  events.append(parents.filter_map(parent => hatch(edit tank, parent)))
  if is_inviting(is_thriving) and welcome(edit tank) is some(event) { events.push(event) }
  events
}

fn positions(tank: Colony) -> List<Int> { List.filled_by(tank.eels.size, i => i) }

// The eels take turns, oldest first, and each sees where those before it have gone.
fn resettle_everyone(edit tank: Colony) -> List<Event> {
  claim tank.eels.size == old tank.eels.size

  var events = List<Event>()
  for i in positions(tank) {
    if take_turn(edit tank, i) is some(event) { events.push(event) }
  }

  events
}

fn take_turn(edit tank: Colony, index: Int) -> Event? {
  require 0 <= index < tank.eels.size
  spec was = old tank
  spec home = was.eels[index].site

  // Every move is told, with a reason that the eel expected to gain by it.
  claim (result is some(:moved(_))) == (tank.eels[index].site != home)
  claim if result is some(:moved(move)) {
    move.mover == index
      and move.from == home
      and move.to == tank.eels[index].site
      and needs.is_chief_gain(move.reason, was.outlook(index), was.outlook_at(index, move.to))
  }

  // A move that's put down to a mate does end nearer to that mate.
  claim if result is some(:moved(move)) and move.reason is none {
    was.eels[index].mate is some(mate)
      and move.to.distance(was.eels[mate].site) < home.distance(was.eels[mate].site)
  }

  before = copy tank
  had = before.outlook(index)
  if not tank.resettle(index) { return :stuck(index, try had.complaint()) }
  (from, to) = (before.eels[index].site, tank.eels[index].site)
  reason = before.outlook_at(index, to).chief_gain_over(had)
  proof if reason is none { colony.only_a_mate_draws_it(before, index, to) }
  :moved(Move { mover: index, from, to, reason })
}

// The nearest two single adults of one kind, who are thriving and can see each other.
fn nearest_couple(tank: Colony, is_thriving: [Bool]) -> (Int, Int)? {
  singles = positions(tank).filter(
    i => is_thriving[i] and tank.eels[i].mate is none and not tank.eels[i].is_young(tank.day)
  )

  couples = singles.flat_map(first => singles.map(second => (first, second)))
  couples
    .filter(((first, second)) => is_match(tank, tank.eels[first], tank.eels[second]))
    .min_by(((first, second)) => tank.eels[first].site.distance(tank.eels[second].site))
}

fn is_match(tank: Colony, a: Eel, b: Eel) -> Bool {
  a.species == b.species and sight.can_see(tank.sand, a.site, b.site)
}

// The elder of a pair stands for both.
fn is_ready_to_spawn(tank: Colony, index: Int, is_thriving: [Bool]) -> Bool {
  parent = tank.eels[index]
  mate = parent.mate else return false
  if parent.last_brood is some(day) and tank.day + 1 - day < days_between_broods { return false }
  index < mate
    and is_thriving[index]
    and is_thriving[mate]
    and parent.site.is_beside(tank.eels[mate].site)
}

// A young eel digs in near its parents, and has learned most of the elder's trust.
fn hatch(edit tank: Colony, index: Int) -> Event? {
  parent = tank.eels[index]
  site = try best_vacancy(tank, site => site.distance(parent.site))
  trust = Trust(parent.trust.level() * 3 / 4)
  if not tank.admit(Eel { species: parent.species, site, trust, hatched: tank.day }) { return none }
  tank.record_brood(index)
  :hatched(tank.eels.size - 1, index)
}

// A passing eel stops if at least half of the colony is thriving.
fn is_inviting(is_thriving: [Bool]) -> Bool { 2 * is_thriving.count(it => it) >= is_thriving.size }

fn welcome(edit tank: Colony) -> Event? {
  species = Species.all[tank.day % Species.all.size]
  site = try best_vacancy(tank, site => whim(site, tank.day))
  if not tank.admit(Eel { species, site, trust: Trust(tank.trust() / 2) }) { return none }
  :arrived(tank.eels.size - 1)
}

// The most comfortable free site. Of equals, it's the one with the lowest rank.
fn best_vacancy(tank: Colony, rank: fn(Site) -> Int) -> Site? {
  company = Company { strangers: tank.eels.map(one => one.site) }
  seabed.all_sites
    .filter(site => tank.is_free(site))
    .max_by(
      site => (colony.comfort(needs.outlook(tank.sand, tank.flow, site, company)), -rank(site))
    )
}

// An order of the sites that looks random, and differs from day to day.
fn whim(site: Site, day: Int) -> Int {
  (site.column * 73 + site.row * 151 + day % 1000 * 37).pow(2) % 241
}
