// The colony and its burrows. Only this file can add an eel or move one.
import json { Json }
import ./current { Current }
import ./eel { Day, Eel, Trust }
import ./needs { Company, Need, Outlook, Percent }
import ./seabed { Sand, Site }

pub const capacity = 36

// An unhappy eel will swim this far in a night. A content one only edges toward its mate, though
// far enough to hop over a neighbor's wake.
const roaming_range = 600
const edging_range = 225

// Eels never leave, so each is known by its position in `eels`.
pub type Colony {
  pub sand: Sand = Sand.level(),
  pub flow: Current = Current {},
  pub readonly day: Day = 1,
  pub readonly eels: List<Eel> = [],
}
  claim @eels.size <= capacity
  // Each eel has one burrow, and no two share one.
  // allow(slow-guard): a colony has at most 36 eels.
  claim every i, a in @eels {
    every j, b in @eels { i == j or a.site != b.site }
  }
  // An eel's mate is another eel, whose mate it is in turn.
  claim every i, one in @eels {
    if one.mate is some(j) { 0 <= j < @eels.size and j != i and @eels[j].mate == i }
  }
  // No eel is ever lost, and only `resettle` moves one.
  claim every method { @eels.size >= old @eels.size }
  claim every method except [resettle] {
    every i, one in old @eels { @eels[i].site == one.site }
  }
  // Only `feed` gives an eel a meal, and only a new day takes any away.
  claim every method except [feed, begin_next_day] {
    every i, one in old @eels { @eels[i].meals == one.meals }
  }
  // Nothing takes away trust that was won on an earlier day.
  claim every method {
    every i, one in old @eels { @eels[i].trust.earned >= one.trust.earned }
  }

pub Colony is Json

pub fn Colony.empty() -> Colony { Colony {} }

pub fn Colony.is_free(self, site: Site) -> Bool { not @eels.any(one => one.site == site) }

pub fn Colony.is_full(self) -> Bool { @eels.size == capacity }

// Returns false if the site is taken or the tank is full.
pub fn Colony.admit(edit self, newcomer: Eel) -> Bool {
  claim result == (old @is_free(newcomer.site) and old @eels.size < capacity)
  claim @eels == if result { old @eels + [Eel { ..newcomer, mate: none }] } else { old @eels }

  if not @is_free(newcomer.site) or @is_full() { return false }
  @eels.push(Eel { ..newcomer, mate: none })
  true
}

pub fn Colony.pair(edit self, a: Int, b: Int) {
  require 0 <= a < @eels.size and 0 <= b < @eels.size and a != b
  require @eels[a].mate is none and @eels[b].mate is none
  claim nobody_moved(old @eels, @eels) and only_eels_changed(old self, self)

  @eels[a].mate = b
  @eels[b].mate = a
}

pub fn Colony.feed(edit self, index: Int) {
  claim nobody_moved(old @eels, @eels) and only_eels_changed(old self, self)
  claim every i, one in old @eels {
    @eels[i].meals == if i == index { min(one.meals + 1, eel.appetite) } else { one.meals }
  }

  @eels[index].meals = min(@eels[index].meals + 1, eel.appetite)
}

pub fn Colony.reassure(edit self, index: Int) {
  claim nobody_moved(old @eels, @eels) and only_eels_changed(old self, self)

  @eels[index].trust.grow()
}

pub fn Colony.frighten(edit self, index: Int) {
  claim nobody_moved(old @eels, @eels) and only_eels_changed(old self, self)

  @eels[index].trust.shake()
}

pub fn Colony.record_brood(edit self, index: Int) {
  claim nobody_moved(old @eels, @eels)

  @eels[index].last_brood = @day
}

pub fn Colony.begin_next_day(edit self) {
  claim nobody_moved(old @eels, @eels)
  claim @day == old @day + 1 and @sand == old @sand and @flow == old @flow
  claim every i, one in @eels { one.meals == 0 and one.mate == (old @eels)[i].mate }

  @day += 1
  for edit one in @eels {
    one.meals = 0
    one.trust.sleep()
  }
}

pub spec fn nobody_moved(before: [Eel], after: [Eel]) -> Bool {
  after.size == before.size and every i, one in before { after[i].site == one.site }
}

pub fn Colony.has_the_burrows_of(self, other: Colony) -> Bool {
  claim result == nobody_moved(other.eels, @eels)

  @eels.size == other.eels.size and @eels.size.all_below(i => @eels[i].site == other.eels[i].site)
}

pub spec fn only_eels_changed(before: Colony, after: Colony) -> Bool {
  after.sand == before.sand and after.flow == before.flow and after.day == before.day
}

// Everyone but the eel at `index`.
pub fn Colony.company_of(self, index: Int) -> Company {
  require 0 <= index < @eels.size
  spec mate = @eels[index].mate
  claim result.mate == if mate is some(i) { some(@eels[i].site) } else { none }
  claim every site: Site {
    result.strangers.has(site)
      == any i, other in @eels { other.site == site and i != index and mate != i }
  }

  claim result.strangers == strangers_among(@eels, @eels.size, index, mate)

  var company = Company {}
  for i, other in @eels {
    invariant company.mate == if mate is some(j) and j < i { some(@eels[j].site) } else { none }

    if @eels[index].mate == i {
      company.mate = other.site
    } else if i != index {
      company.strangers.push(other.site)
    }
  }

  company
}

// The burrows of the first `count` eels, in order, but for one eel and its mate.
spec fn strangers_among(eels: [Eel], count: Int, index: Int, mate: Int?) -> [Site] {
  if not 0 < count <= eels.size { return [] }
  earlier = strangers_among(eels, count - 1, index, mate)
  if count - 1 == index or mate == count - 1 { earlier } else { earlier + [eels[count - 1].site] }
}

proof fn the_same_strangers(a: [Eel], b: [Eel], count: Int, index: Int, mate: Int?) {
  require nobody_moved(a, b)

  claim strangers_among(a, count, index, mate) == strangers_among(b, count, index, mate)

  if count > 0 { the_same_strangers(a, b, count - 1, index, mate) }
}

pub spec fn is_laid_out_like(a: Colony, b: Colony) -> Bool {
  a.sand == b.sand
    and a.flow == b.flow
    and nobody_moved(a.eels, b.eels)
    and every i, one in a.eels { b.eels[i].mate == one.mate }
}

// What an eel expects depends only on the sand, the current, the burrows and who its mate is.
pub proof fn layout_decides_outlook(a: Colony, b: Colony, index: Int) {
  require is_laid_out_like(a, b) and 0 <= index < a.eels.size

  claim if a.outlook(index) returns had { b.outlook(index) returns _ and b.outlook(index) == had }

  the_same_strangers(a.eels, b.eels, a.eels.size, index, a.eels[index].mate)
}

// What an eel expects if it lives at `site`, and the others stay where they are.
pub fn Colony.outlook_at(self, index: Int, site: Site) -> Outlook {
  needs.outlook(@sand, @flow, site, @company_of(index))
}

pub fn Colony.outlook(self, index: Int) -> Outlook { @outlook_at(index, @eels[index].site) }

pub fn Colony.outlooks(self) -> List<Outlook> { List.filled_by(@eels.size, i => @outlook(i)) }

// The average, rounded down.
pub fn Colony.trust(self) -> Percent {
  if @eels.is_empty() { 0 } else { @eels.sum(one => Int(one.trust.level())) / @eels.size }
}

// Trust changes all through a visit, but has no say in who moves or settles, or where.
pub fn Colony.without_trust(self) -> Colony {
  Colony { ..self, eels: @eels.map(one => Eel { ..one, trust: Trust() }) }
}

// How good an eel expects a site to be. Comfort comes first, so being near its mate only breaks a
// tie.
pub fn Colony.appeal(self, index: Int, site: Site) -> (Int, Int) {
  (comfort(@outlook_at(index, site)), -@longing(index, site))
}

// The three needs weighed together, with the worst counted three times.
pub fn comfort(outlook: Outlook) -> Int {
  // Any site that meets an eel's needs beats any that doesn't.
  claim result <= 500 and (result == 500) == outlook.is_content()

  worst = min(outlook.room, min(outlook.food, outlook.lookout))
  2 * worst + outlook.room + outlook.food + outlook.lookout
}

fn Colony.longing(self, index: Int, site: Site) -> Int {
  mate = @eels[index].mate else return 0
  if site.is_beside(@eels[mate].site) { 0 } else { site.distance(@eels[mate].site) }
}

// Of two sites, the better is the more comfortable. Only if they're equal is it the one that's
// nearer to a mate, and any that's beside the mate is near enough.
pub proof fn needs_come_first(tank: Colony, index: Int, a: Site, b: Site) {
  require 0 <= index < tank.eels.size

  spec gain = comfort(tank.outlook_at(index, a)) - comfort(tank.outlook_at(index, b))
  spec is_nearer = tank.eels[index].mate is some(mate)
    and not b.is_beside(tank.eels[mate].site)
    and a.distance(tank.eels[mate].site) < b.distance(tank.eels[mate].site)

  claim if tank.appeal(index, a) returns first and tank.appeal(index, b) returns second {
    (first > second) == (gain > 0 or (gain == 0 and is_nearer))
  }

  if tank.eels[index].mate is some(mate) {
    seabed.beside_is_nearest(a, tank.eels[mate].site)
    seabed.beside_is_nearest(b, tank.eels[mate].site)
  }
}

// To any eel, a site is better if it meets one need better and no need worse.
pub proof fn a_plain_gain_appeals(tank: Colony, index: Int, site: Site, gained: Need) {
  require 0 <= index < tank.eels.size

  spec had = tank.outlook(index)
  spec expected = tank.outlook_at(index, site)

  require expected.room >= had.room
    and expected.food >= had.food
    and expected.lookout >= had.lookout
  require expected.of(gained) > had.of(gained)

  claim tank.appeal(index, site) > tank.appeal(index, tank.eels[index].site)
}

// All that can draw an eel to a site that meets no need better is being nearer to its mate.
pub proof fn only_a_mate_draws_it(tank: Colony, index: Int, site: Site) {
  require 0 <= index < tank.eels.size

  spec home = tank.eels[index].site

  require tank.appeal(index, site) > tank.appeal(index, home)
  require needs.is_chief_gain(none, tank.outlook(index), tank.outlook_at(index, site))

  claim tank.eels[index].mate is some(mate)
    and site.distance(tank.eels[mate].site) < home.distance(tank.eels[mate].site)

  if tank.eels[index].mate is some(mate) {
    seabed.beside_is_nearest(site, tank.eels[mate].site)
    seabed.beside_is_nearest(home, tank.eels[mate].site)
  }
}

// Whether a site is free, within the eel's range and better than its burrow.
pub spec fn is_tempting(tank: Colony, index: Int, site: Site) -> Bool {
  0 <= index < tank.eels.size
    and tank.is_free(site)
    and tank.eels[index].site.distance(site)
      <= (if tank.outlook(index).is_content() { 225 } else { 600 })
    and tank.appeal(index, site) > tank.appeal(index, tank.eels[index].site)
}

// Whether it's also no loss to a neighbor.
pub spec fn is_worth_taking(tank: Colony, index: Int, site: Site) -> Bool {
  is_tempting(tank, index, site) and costs_nobody(tank, tank.moved(index, site), index)
}

// Whether everyone but the mover has as much room, as much food and as much lookout as before.
pub spec fn costs_nobody(before: Colony, after: Colony, mover: Int) -> Bool {
  opaque
  after.eels.size == before.eels.size and every i in 0..before.eels.size {
    i == mover or every need: Need { after.outlook(i).of(need) >= before.outlook(i).of(need) }
  }
}

// The free sites that an eel could have tonight, and would prefer to its burrow.
pub fn Colony.options(self, index: Int) -> List<Site> {
  require 0 <= index < @eels.size
  claim every site: Site { result.has(site) == is_worth_taking(self, index, site) }
  claim if @outlook(index).is_content() {
    every site in result {
      @outlook_at(index, site).is_content() and @eels[index].mate is not none
    }
  }

  had = @outlooks()
  tempting = @better_sites(index)
  var found = List<Site>()
  for at, site in tempting {
    invariant every one in found { is_worth_taking(self, index, one) }
    invariant every one in tempting[..at] {
      if is_worth_taking(self, index, one) { found.has(one) }
    }

    after = @moved(index, site)
    is_welcome = after.suits_others(index, had)
    prove is_welcome == costs_nobody(self, after, index)
    if is_welcome { found.push(site) }
  }

  found
}

// Those that it could have if its neighbors had no say.
fn Colony.better_sites(self, index: Int) -> List<Site> {
  require 0 <= index < @eels.size
  claim every site: Site { result.has(site) == is_tempting(self, index, site) }
  claim if @outlook(index).is_content() {
    every site in result {
      @outlook_at(index, site).is_content() and @eels[index].mate is not none
    }
  }

  proof seabed.every_site_is_listed()
  home = @eels[index].site
  range = if @outlook(index).is_content() { edging_range } else { roaming_range }
  to_beat = @appeal(index, home)
  seabed.all_sites.filter(
    site => @is_free(site) and home.distance(site) <= range and @appeal(index, site) > to_beat
  )
}

// Of equals, an eel takes the nearest.
fn Colony.favorite(self, index: Int, sites: [Site]) -> Site? {
  sites.max_by(site => (@appeal(index, site), -@eels[index].site.distance(site)))
}

spec fn others_keep(tank: Colony, mover: Int, had: [Outlook]) -> Bool {
  opaque
  had.size == tank.eels.size
    and every i in 0..tank.eels.size { i == mover or tank.outlook(i).has_all_of(had[i]) }
}

// The tank as it would be after a move.
pub fn Colony.moved(self, index: Int, site: Site) -> Colony {
  require @is_free(site)

  var after = copy self
  after.eels[index].site = site
  after
}

// Neighbors drive off an eel whose move would cost them anything. Otherwise the hungry would
// leapfrog one another until the whole colony was jammed against the upstream glass.
fn Colony.suits_others(self, mover: Int, had: [Outlook]) -> Bool {
  require had.size == @eels.size
  claim result == others_keep(self, mover, had)

  @eels.size.all_below(i => i == mover or @outlook(i).has_all_of(had[i]))
}

// Moves an eel to the best of its options, if it has any. Returns whether it moved.
pub fn Colony.resettle(edit self, index: Int) -> Bool {
  require 0 <= index < @eels.size
  spec before = old self
  spec home = old @eels[index].site

  // It moves only to a free site that it expects to be better.
  claim result == (@eels[index].site != home)
  claim if result { is_worth_taking(before, index, @eels[index].site) }
  claim if result {
    before.is_free(@eels[index].site)
      and before.appeal(index, @eels[index].site) > before.appeal(index, home)
  }

  // Nothing draws it to a site that's less comfortable.
  claim if before.outlook(index) returns had
      and before.outlook_at(index, @eels[index].site) returns expected {
    comfort(expected) >= comfort(had)
  }

  // It passes up nothing better.
  claim every site: Site {
    if is_worth_taking(before, index, site) {
      result and before.appeal(index, site) <= before.appeal(index, @eels[index].site)
    }
  }

  // Nobody is lost or pushed out, and nothing else changes.
  claim @eels.size == before.eels.size
  claim @eels[index] == Eel { ..before.eels[index], site: @eels[index].site }
  claim every i, other in before.eels { i == index or @eels[i] == other }
  claim identical(self, Colony { ..before, eels: @eels })

  // No neighbor is left with less of anything.
  claim costs_nobody(before, self, index)

  // A content eel never moves into want, and moves only if it has a mate.
  claim if result and before.outlook(index).is_content() {
    before.outlook_at(index, @eels[index].site).is_content() and @eels[index].mate is not none
  }

  best = @favorite(index, @options(index)) else return false
  self = @moved(index, best)
  true
}

// The objector is the oldest eel who would lose by the move.
pub data Wish { site: Site, objector: Int, loss: Need }

// Whether no site tempts the eel more, the objector would lose just that by the move, and no older
// eel would lose anything.
pub spec fn is_true_wish(wish: Wish, tank: Colony, index: Int) -> Bool {
  opaque
  if not is_tempting(tank, index, wish.site) { return false }
  after = tank.moved(index, wish.site)
  (every site: Site {
    if is_tempting(tank, index, site) { tank.appeal(index, site) <= tank.appeal(index, wish.site) }
  })
    and 0 <= wish.objector < tank.eels.size
    and wish.objector != index
    and after.outlook(wish.objector).first_loss_from(tank.outlook(wish.objector)) == wish.loss
    and every i in 0..wish.objector { i == index or after.outlook(i).has_all_of(tank.outlook(i)) }
}

// The site that an eel would take if its neighbors had no say, if one of them refuses it.
pub fn Colony.wish(self, index: Int) -> Wish? {
  require 0 <= index < @eels.size
  claim if result is some(wish) { is_true_wish(wish, self, index) }

  // An eel that's tempted by any site either has a wish, or has a site that it's free to take.
  claim if result is none and any site: Site { is_tempting(self, index, site) } {
    any site: Site { is_worth_taking(self, index, site) }
  }

  site = try @favorite(index, @better_sites(index))
  after = @moved(index, site)
  for objector in 0..@eels.size {
    invariant every i in 0..objector { i == index or after.outlook(i).has_all_of(@outlook(i)) }

    if objector == index { continue }
    if after.outlook(objector).first_loss_from(@outlook(objector)) is some(loss) {
      return Wish { site, objector, loss }
    }
  }

  prove is_worth_taking(self, index, site)
  none
}

// Whether a site is free, and a new, single eel would be content there and cost no eel anything.
pub spec fn is_vacancy(tank: Colony, site: Site) -> Bool {
  opaque
  tank.eels.size < 36
    and tank.is_free(site)
    and is_content(tank.joined_at(site), tank.eels.size)
    and nobody_loses(tank, tank.joined_at(site))
}

pub spec fn is_content(tank: Colony, index: Int) -> Bool {
  0 <= index < tank.eels.size and tank.outlook(index) returns _ and tank.outlook(index).is_content()
}

// Whether each eel that was there has as much room, as much food and as much lookout as before.
pub spec fn nobody_loses(before: Colony, after: Colony) -> Bool {
  opaque
  after.eels.size >= before.eels.size and every i in 0..before.eels.size {
    if before.outlook(i) returns had {
      after.outlook(i) returns _ and every need: Need { after.outlook(i).of(need) >= had.of(need) }
    }
  }
}

pub proof fn no_losses_add_up(a: Colony, b: Colony, c: Colony) {
  require nobody_loses(a, b) and nobody_loses(b, c)

  claim nobody_loses(a, c)
}

pub fn Colony.vacancies(self) -> List<Site> {
  claim every site: Site { result.has(site) == is_vacancy(self, site) }

  if @is_full() { return [] }
  had = @outlooks()
  proof seabed.every_site_is_listed()
  var found = List<Site>()
  for at, site in seabed.all_sites {
    invariant every one in found { is_vacancy(self, one) }
    invariant every one in seabed.all_sites[..at] {
      if is_vacancy(self, one) { found.has(one) }
    }

    if not @is_free(site) { continue }
    after = @joined_at(site)
    is_vacant = after.outlook(had.size).is_content() and after.leaves_all_with(had)
    prove nobody_loses(self, after) == all_keep(after, had)
    if is_vacant { found.push(site) }
  }

  found
}

// Whichever single eel takes a vacancy, it's content and costs nobody anything.
pub proof fn a_vacancy_suits_any_eel(before: Colony, after: Colony, site: Site) {
  spec new = before.eels.size

  require is_vacancy(before, site)
  require after.sand == before.sand and after.flow == before.flow and after.eels.size == new + 1
  require every i, one in before.eels {
    after.eels[i].site == one.site and after.eels[i].mate == one.mate
  }

  require after.eels[new].site == site and after.eels[new].mate is none

  claim is_content(after, new) and nobody_loses(before, after)

  spec tried = before.joined_at(site)
  prove every i in 0..=new {
    if tried.outlook(i) returns had { after.outlook(i) returns _ and after.outlook(i) == had }
  } by {
    layout_decides_outlook(tried, after, i)
  }
}

// Any single eel will do, since neither its kind nor its age changes what anyone expects.
fn Colony.joined_at(self, site: Site) -> Colony {
  require @is_free(site) and not @is_full()

  var after = copy self
  after.eels.push(Eel { species: :spotted, site })
  after
}

spec fn all_keep(tank: Colony, had: [Outlook]) -> Bool {
  opaque
  had.size <= tank.eels.size and every i in 0..had.size {
    tank.outlook(i) returns _ and tank.outlook(i).has_all_of(had[i])
  }
}

fn Colony.leaves_all_with(self, had: [Outlook]) -> Bool {
  require had.size <= @eels.size
  claim result == all_keep(self, had)

  had.size.all_below(i => @outlook(i).has_all_of(had[i]))
}
