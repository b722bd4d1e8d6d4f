// The colony and its burrows. Only this module can add an eel or move one. Its parts, in colony/,
// decide where, and leave it to `admit`, `moved` and `joined_at` here to change the list of eels.
import json { Json }
import ./current { Current }
import ./eel { Day, Eel, Trust }
import ./needs { Company, Need, Outlook, Percent }
import ./seabed { Sand, Site }

part colony/outlooks, colony/losses, colony/moves, colony/wishes, colony/vacancies

pub const capacity = 36

// Eels never leave, so each is known by its position in `eels`.
pub type Colony {
  pub sand: Sand = Sand.level(),
  pub flow: Current = Current {},
  pub readonly day: Day = 1,
  pub readonly eels: List<Eel> = [],
}
  claim @eels.size <= capacity
  // Each eel has one burrow, and no two share one.
  // allow(slow-guard): a colony has at most 36 eels.
  claim every i, a in @eels {
    every j, b in @eels { i == j or a.site != b.site }
  }
  // An eel's mate is another eel, whose mate it is in turn.
  claim every i, one in @eels {
    if one.mate is some(j) { 0 <= j < @eels.size and j != i and @eels[j].mate == i }
  }
  // No eel is ever lost, and only `resettle` moves one.
  claim every method { @eels.size >= old @eels.size }
  claim every method except [resettle] {
    every i, one in old @eels { @eels[i].site == one.site }
  }
  // Only `feed` gives an eel a meal, and only a new day takes any away.
  claim every method except [feed, begin_next_day] {
    every i, one in old @eels { @eels[i].meals == one.meals }
  }
  // Nothing takes away trust that was won on an earlier day.
  claim every method {
    every i, one in old @eels { @eels[i].trust.earned >= one.trust.earned }
  }

pub Colony is Json

pub fn Colony.empty() -> Colony { Colony {} }

pub fn Colony.is_free(self, site: Site) -> Bool { not @eels.any(one => one.site == site) }

pub fn Colony.is_full(self) -> Bool { @eels.size == capacity }

// Returns false if the site is taken or the tank is full.
pub fn Colony.admit(edit self, newcomer: Eel) -> Bool {
  claim result == (old @is_free(newcomer.site) and old @eels.size < capacity)
  claim @eels == if result { old @eels + [Eel { ..newcomer, mate: none }] } else { old @eels }

  if not @is_free(newcomer.site) or @is_full() { return false }
  @eels.push(Eel { ..newcomer, mate: none })
  true
}

// The tank as it would be after a move.
pub fn Colony.moved(self, index: Int, site: Site) -> Colony {
  require @is_free(site)

  var after = copy self
  after.eels[index].site = site
  after
}

// The tank as it would be with a new eel. Any single one will do, since neither its kind nor its
// age changes what anyone expects.
fn Colony.joined_at(self, site: Site) -> Colony {
  require @is_free(site) and not @is_full()

  var after = copy self
  after.eels.push(Eel { species: :spotted, site })
  after
}

pub fn Colony.pair(edit self, a: Int, b: Int) {
  require 0 <= a < @eels.size and 0 <= b < @eels.size and a != b
  require @eels[a].mate is none and @eels[b].mate is none
  claim nobody_moved(old @eels, @eels) and only_eels_changed(old self, self)

  @eels[a].mate = b
  @eels[b].mate = a
}

pub fn Colony.feed(edit self, index: Int) {
  claim nobody_moved(old @eels, @eels) and only_eels_changed(old self, self)
  claim every i, one in old @eels {
    @eels[i].meals == if i == index { min(one.meals + 1, eel.appetite) } else { one.meals }
  }

  @eels[index].meals = min(@eels[index].meals + 1, eel.appetite)
}

pub fn Colony.reassure(edit self, index: Int) {
  claim nobody_moved(old @eels, @eels) and only_eels_changed(old self, self)

  @eels[index].trust.grow()
}

pub fn Colony.frighten(edit self, index: Int) {
  claim nobody_moved(old @eels, @eels) and only_eels_changed(old self, self)

  @eels[index].trust.shake()
}

pub fn Colony.record_brood(edit self, index: Int) {
  claim nobody_moved(old @eels, @eels)

  @eels[index].last_brood = @day
}

pub fn Colony.begin_next_day(edit self) {
  claim nobody_moved(old @eels, @eels)
  claim @day == old @day + 1 and @sand == old @sand and @flow == old @flow
  claim every i, one in @eels { one.meals == 0 and one.mate == (old @eels)[i].mate }

  @day += 1
  for edit one in @eels {
    one.meals = 0
    one.trust.sleep()
  }
}

pub spec fn nobody_moved(before: [Eel], after: [Eel]) -> Bool {
  after.size == before.size and every i, one in before { after[i].site == one.site }
}

pub fn Colony.has_the_burrows_of(self, other: Colony) -> Bool {
  claim result == nobody_moved(other.eels, @eels)

  @eels.size == other.eels.size and @eels.size.all_below(i => @eels[i].site == other.eels[i].site)
}

pub spec fn only_eels_changed(before: Colony, after: Colony) -> Bool {
  after.sand == before.sand and after.flow == before.flow and after.day == before.day
}

// The average, rounded down.
pub fn Colony.trust(self) -> Percent {
  if @eels.is_empty() { 0 } else { @eels.sum(one => Int(one.trust.level())) / @eels.size }
}

// Trust changes all through a visit, but has no say in who moves or settles, or where.
pub fn Colony.without_trust(self) -> Colony {
  Colony { ..self, eels: @eels.map(one => Eel { ..one, trust: Trust() }) }
}
