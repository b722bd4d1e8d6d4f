// What an eel expects of a site, and which of two sites it likes better.
part of colony

// What an eel expects if it lives at `site`, and the others stay where they are.
pub fn Colony.outlook_at(self, index: Int, site: Site) -> Outlook {
  needs.outlook(@sand, @flow, site, @company_of(index))
}

pub fn Colony.outlook(self, index: Int) -> Outlook { @outlook_at(index, @eels[index].site) }

pub fn Colony.outlooks(self) -> List<Outlook> { List.filled_by(@eels.size, i => @outlook(i)) }

pub spec fn is_content(tank: Colony, index: Int) -> Bool {
  0 <= index < tank.eels.size and tank.outlook(index) returns _ and tank.outlook(index).is_content()
}

// Everyone but the eel at `index`.
pub fn Colony.company_of(self, index: Int) -> Company {
  require 0 <= index < @eels.size
  spec mate = @eels[index].mate
  claim result.mate == if mate is some(i) { some(@eels[i].site) } else { none }
  claim every site: Site {
    result.strangers.has(site)
      == any i, other in @eels { other.site == site and i != index and mate != i }
  }

  claim result.strangers == strangers_among(@eels, @eels.size, index, mate)

  var company = Company {}
  for i, other in @eels {
    invariant company.mate == if mate is some(j) and j < i { some(@eels[j].site) } else { none }

    if @eels[index].mate == i {
      company.mate = other.site
    } else if i != index {
      company.strangers.push(other.site)
    }
  }

  company
}

// The burrows of the first `count` eels, in order, but for one eel and its mate.
spec fn strangers_among(eels: [Eel], count: Int, index: Int, mate: Int?) -> [Site] {
  if not 0 < count <= eels.size { return [] }
  earlier = strangers_among(eels, count - 1, index, mate)
  if count - 1 == index or mate == count - 1 { earlier } else { earlier + [eels[count - 1].site] }
}

proof fn the_same_strangers(a: [Eel], b: [Eel], count: Int, index: Int, mate: Int?) {
  require nobody_moved(a, b)

  claim strangers_among(a, count, index, mate) == strangers_among(b, count, index, mate)

  if count > 0 { the_same_strangers(a, b, count - 1, index, mate) }
}

pub spec fn is_laid_out_like(a: Colony, b: Colony) -> Bool {
  a.sand == b.sand
    and a.flow == b.flow
    and nobody_moved(a.eels, b.eels)
    and every i, one in a.eels { b.eels[i].mate == one.mate }
}

// What an eel expects depends only on the sand, the current, the burrows and who its mate is.
pub proof fn layout_decides_outlook(a: Colony, b: Colony, index: Int) {
  require is_laid_out_like(a, b) and 0 <= index < a.eels.size

  claim if a.outlook(index) returns had { b.outlook(index) returns _ and b.outlook(index) == had }

  the_same_strangers(a.eels, b.eels, a.eels.size, index, a.eels[index].mate)
}

// How good an eel expects a site to be. Comfort comes first, so being near its mate only breaks a
// tie.
pub fn Colony.appeal(self, index: Int, site: Site) -> (Int, Int) {
  (comfort(@outlook_at(index, site)), -@longing(index, site))
}

// The three needs weighed together, with the worst counted three times.
pub fn comfort(outlook: Outlook) -> Int {
  // Any site that meets an eel's needs beats any that doesn't.
  claim result <= 500 and (result == 500) == outlook.is_content()

  worst = min(outlook.room, min(outlook.food, outlook.lookout))
  2 * worst + outlook.room + outlook.food + outlook.lookout
}

fn Colony.longing(self, index: Int, site: Site) -> Int {
  mate = @eels[index].mate else return 0
  if site.is_beside(@eels[mate].site) { 0 } else { site.distance(@eels[mate].site) }
}

// Of two sites, the better is the more comfortable. Only if they're equal is it the one that's
// nearer to a mate, and any that's beside the mate is near enough.
pub proof fn needs_come_first(tank: Colony, index: Int, a: Site, b: Site) {
  require 0 <= index < tank.eels.size

  spec gain = comfort(tank.outlook_at(index, a)) - comfort(tank.outlook_at(index, b))
  spec is_nearer = tank.eels[index].mate is some(mate)
    and not b.is_beside(tank.eels[mate].site)
    and a.distance(tank.eels[mate].site) < b.distance(tank.eels[mate].site)

  claim if tank.appeal(index, a) returns first and tank.appeal(index, b) returns second {
    (first > second) == (gain > 0 or (gain == 0 and is_nearer))
  }

  if tank.eels[index].mate is some(mate) {
    seabed.beside_is_nearest(a, tank.eels[mate].site)
    seabed.beside_is_nearest(b, tank.eels[mate].site)
  }
}

// To any eel, a site is better if it meets one need better and no need worse.
pub proof fn a_plain_gain_appeals(tank: Colony, index: Int, site: Site, gained: Need) {
  require 0 <= index < tank.eels.size

  spec had = tank.outlook(index)
  spec expected = tank.outlook_at(index, site)

  require expected.room >= had.room
    and expected.food >= had.food
    and expected.lookout >= had.lookout
  require expected.of(gained) > had.of(gained)

  claim tank.appeal(index, site) > tank.appeal(index, tank.eels[index].site)
}

// All that can draw an eel to a site that meets no need better is being nearer to its mate.
pub proof fn only_a_mate_draws_it(tank: Colony, index: Int, site: Site) {
  require 0 <= index < tank.eels.size

  spec home = tank.eels[index].site

  require tank.appeal(index, site) > tank.appeal(index, home)
  require needs.is_chief_gain(none, tank.outlook(index), tank.outlook_at(index, site))

  claim tank.eels[index].mate is some(mate)
    and site.distance(tank.eels[mate].site) < home.distance(tank.eels[mate].site)

  if tank.eels[index].mate is some(mate) {
    seabed.beside_is_nearest(site, tank.eels[mate].site)
    seabed.beside_is_nearest(home, tank.eels[mate].site)
  }
}
