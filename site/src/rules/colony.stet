// The colony and its burrows. Only this file can add an eel or move one.
import json { Json }
import ./current { Current }
import ./eel { Day, Eel }
import ./needs { Company, Outlook, Percent }
import ./seabed { Sand, Site }

pub const capacity = 36

// An unhappy eel will swim this far in a night. A content one only edges toward its mate, though
// far enough to hop over a neighbor's wake.
const roaming_range = 600
const edging_range = 225

// Eels never leave, so each is known by its position in `eels`.
pub type Colony {
  pub sand: Sand = Sand.level(),
  pub flow: Current = Current {},
  pub readonly day: Day = 1,
  pub readonly eels: List<Eel> = [],
}
  claim @eels.size <= capacity
  // Each eel has one burrow, and no two share one.
  // allow(slow-guard): a colony has at most 36 eels.
  claim every i, a in @eels {
    every j, b in @eels { i == j or a.site != b.site }
  }
  // An eel's mate is another eel, whose mate it is in turn.
  claim every i, one in @eels {
    if one.mate is some(j) { 0 <= j < @eels.size and j != i and @eels[j].mate == i }
  }

pub Colony is Json

pub fn Colony.empty() -> Colony { Colony {} }

pub fn Colony.is_free(self, site: Site) -> Bool { not @eels.any(one => one.site == site) }

// Returns false if the site is taken or the tank is full.
pub fn Colony.admit(edit self, newcomer: Eel) -> Bool {
  claim result == (old @is_free(newcomer.site) and old @eels.size < capacity)
  claim @eels == if result { old @eels + [Eel { ..newcomer, mate: none }] } else { old @eels }

  if not @is_free(newcomer.site) or @eels.size == capacity { return false }
  @eels.push(Eel { ..newcomer, mate: none })
  true
}

pub fn Colony.pair(edit self, a: Int, b: Int) {
  require 0 <= a < @eels.size and 0 <= b < @eels.size and a != b
  require @eels[a].mate is none and @eels[b].mate is none
  claim nobody_moved(old @eels, @eels) and only_eels_changed(old self, self)

  @eels[a].mate = b
  @eels[b].mate = a
}

pub fn Colony.feed(edit self, index: Int) {
  claim nobody_moved(old @eels, @eels)

  @eels[index].meals = min(@eels[index].meals + 1, eel.appetite)
}

pub fn Colony.reassure(edit self, index: Int) {
  claim nobody_moved(old @eels, @eels)

  @eels[index].trust.grow()
}

pub fn Colony.frighten(edit self, index: Int) {
  claim nobody_moved(old @eels, @eels)

  @eels[index].trust.shake()
}

pub fn Colony.record_brood(edit self, index: Int) {
  claim nobody_moved(old @eels, @eels)

  @eels[index].last_brood = @day
}

pub fn Colony.begin_next_day(edit self) {
  claim nobody_moved(old @eels, @eels)
  claim @day == old @day + 1 and @sand == old @sand and @flow == old @flow
  claim every i, one in @eels { one.meals == 0 and one.mate == (old @eels)[i].mate }

  @day += 1
  for edit one in @eels {
    one.meals = 0
    one.trust.sleep()
  }
}

pub spec fn nobody_moved(before: [Eel], after: [Eel]) -> Bool {
  after.size == before.size and every i, one in before { after[i].site == one.site }
}

pub spec fn only_eels_changed(before: Colony, after: Colony) -> Bool {
  after.sand == before.sand and after.flow == before.flow and after.day == before.day
}

// Everyone but the eel at `index`.
pub fn Colony.company_of(self, index: Int) -> Company {
  var company = Company {}
  for i, other in @eels {
    if @eels[index].mate == i {
      company.mate = other.site
    } else if i != index {
      company.strangers.push(other.site)
    }
  }

  company
}

// What an eel expects if it lives at `site`, and the others stay where they are.
pub fn Colony.outlook_at(self, index: Int, site: Site) -> Outlook {
  needs.outlook(@sand, @flow, site, @company_of(index))
}

pub fn Colony.outlook(self, index: Int) -> Outlook { @outlook_at(index, @eels[index].site) }

pub fn Colony.outlooks(self) -> List<Outlook> { List.filled_by(@eels.size, i => @outlook(i)) }

// The average, rounded down.
pub fn Colony.trust(self) -> Percent {
  if @eels.is_empty() { 0 } else { @eels.sum(one => Int(one.trust.level())) / @eels.size }
}

// How good an eel expects a site to be. Any site that meets its needs beats any that doesn't, and
// among those that do, all that matters is being near its mate.
pub fn Colony.appeal(self, index: Int, site: Site) -> Int {
  claim (result > 5000) == @outlook_at(index, site).is_content()

  comfort(@outlook_at(index, site)) - @longing(index, site)
}

pub fn comfort(outlook: Outlook) -> Int {
  if outlook.is_content() { return 10_000 }
  worst = min(outlook.room, min(outlook.food, outlook.lookout))
  4 * (2 * worst + outlook.room + outlook.food + outlook.lookout)
}

fn Colony.longing(self, index: Int, site: Site) -> Int {
  claim 0 <= result < 5000

  mate = @eels[index].mate else return 0
  if site.is_beside(@eels[mate].site) { 0 } else { site.distance(@eels[mate].site) }
}

// All that can draw an eel to a site that meets no need better is being nearer to its mate.
pub proof fn only_a_mate_draws_it(tank: Colony, index: Int, site: Site) {
  require 0 <= index < tank.eels.size

  spec home = tank.eels[index].site

  require tank.appeal(index, site) > tank.appeal(index, home)
  require needs.is_chief_gain(none, tank.outlook(index), tank.outlook_at(index, site))

  claim tank.eels[index].mate is some(mate)
    and site.distance(tank.eels[mate].site) < home.distance(tank.eels[mate].site)

  if tank.eels[index].mate is some(mate) {
    seabed.beside_is_nearest(site, tank.eels[mate].site)
    seabed.beside_is_nearest(home, tank.eels[mate].site)
  }
}

// The free sites that an eel could have tonight, and would prefer to its burrow.
pub fn Colony.options(self, index: Int) -> List<Site> {
  home = @eels[index].site
  range = if @outlook(index).is_content() { edging_range } else { roaming_range }
  to_beat = @appeal(index, home)
  comforts = @outlooks().map(comfort)
  seabed.all_sites.filter(
    site => @is_free(site)
      and home.distance(site) <= range
      and @appeal(index, site) > to_beat
      and @moved(index, site).suits_others(index, comforts)
  )
}

fn Colony.moved(self, index: Int, site: Site) -> Colony {
  require @is_free(site)

  var after = copy self
  after.eels[index].site = site
  after
}

// Neighbors drive off an eel whose move would cost them anything. Otherwise the hungry would
// leapfrog one another until the whole colony was jammed against the upstream glass.
fn Colony.suits_others(self, mover: Int, comforts: [Int]) -> Bool {
  @eels.size.all_below(i => i == mover or comfort(@outlook(i)) >= comforts[i])
}

// Moves an eel to the best of its options, if it has any. Of equals, it takes the
// nearest. Returns whether it moved.
pub fn Colony.resettle(edit self, index: Int) -> Bool {
  require 0 <= index < @eels.size
  spec before = old self
  spec home = old @eels[index].site

  // It moves only to a free site that it expects to be better.
  claim result == (@eels[index].site != home)
  claim if result {
    before.is_free(@eels[index].site)
      and before.appeal(index, @eels[index].site) > before.appeal(index, home)
  }

  // It passes up nothing better.
  claim every site in before.options(index) {
    before.appeal(index, site) <= before.appeal(index, @eels[index].site)
  }

  // Nobody is lost or pushed out, and nothing else changes.
  claim @eels.size == before.eels.size
  claim @eels[index] == Eel { ..before.eels[index], site: @eels[index].site }
  claim every i, other in before.eels { i == index or @eels[i] == other }
  claim identical(self, Colony { ..before, eels: @eels })

  // No neighbor is left worse off.
  claim every i in 0..@eels.size {
    i == index or comfort(@outlook(i)) >= comfort(before.outlook(i))
  }

  // A content eel never moves into want, and moves only if it has a mate.
  claim if result and before.outlook(index).is_content() {
    before.outlook_at(index, @eels[index].site).is_content() and @eels[index].mate is not none
  }

  from = @eels[index].site
  options = @options(index)
  best = options.max_by(site => (@appeal(index, site), -from.distance(site))) else return false
  self = @moved(index, best)
  true
}
