// Where an eel moves in the night.
part of colony

// An unhappy eel will swim this far in a night. A content one only edges toward its mate, though
// far enough to hop over a neighbor's wake.
const roaming_range = 600
const edging_range = 225

// Whether a site is free, within the eel's range and better than its burrow.
pub spec fn is_tempting(tank: Colony, index: Int, site: Site) -> Bool {
  0 <= index < tank.eels.size
    and tank.is_free(site)
    and tank.eels[index].site.distance(site)
      <= (if tank.outlook(index).is_content() { 225 } else { 600 })
    and tank.appeal(index, site) > tank.appeal(index, tank.eels[index].site)
}

// Whether it's also no loss to a neighbor.
pub spec fn is_worth_taking(tank: Colony, index: Int, site: Site) -> Bool {
  is_tempting(tank, index, site) and nobody_loses(tank, tank.moved(index, site), mover: index)
}

// Moves an eel to the best of its options, if it has any. Returns whether it moved.
pub fn Colony.resettle(edit self, index: Int) -> Bool {
  require 0 <= index < @eels.size
  spec before = old self
  spec home = old @eels[index].site

  // It moves only to a free site that it expects to be better.
  claim result == (@eels[index].site != home)
  claim if result { is_worth_taking(before, index, @eels[index].site) }
  claim if result {
    before.is_free(@eels[index].site)
      and before.appeal(index, @eels[index].site) > before.appeal(index, home)
  }

  // Nothing draws it to a site that's less comfortable.
  claim if before.outlook(index) returns had
      and before.outlook_at(index, @eels[index].site) returns expected {
    comfort(expected) >= comfort(had)
  }

  // It passes up nothing better.
  claim every site: Site {
    if is_worth_taking(before, index, site) {
      result and before.appeal(index, site) <= before.appeal(index, @eels[index].site)
    }
  }

  // Nobody is lost or pushed out, and nothing else changes.
  claim @eels.size == before.eels.size
  claim @eels[index] == Eel { ..before.eels[index], site: @eels[index].site }
  claim every i, other in before.eels { i == index or @eels[i] == other }
  claim identical(self, Colony { ..before, eels: @eels })

  // No neighbor is left with less of anything.
  claim nobody_loses(before, self, mover: index)

  // A content eel never moves into want, and moves only if it has a mate.
  claim if result and before.outlook(index).is_content() {
    before.outlook_at(index, @eels[index].site).is_content() and @eels[index].mate is not none
  }

  best = @favorite(index, @options(index)) else return false
  self = @moved(index, best)
  true
}

// The free sites that an eel could have tonight, and would prefer to its burrow.
pub fn Colony.options(self, index: Int) -> List<Site> {
  require 0 <= index < @eels.size
  claim every site: Site { result.has(site) == is_worth_taking(self, index, site) }
  claim if @outlook(index).is_content() {
    every site in result {
      @outlook_at(index, site).is_content() and @eels[index].mate is not none
    }
  }

  had = @outlooks()
  tempting = @better_sites(index)
  var found = List<Site>()
  for at, site in tempting {
    invariant every one in found { is_worth_taking(self, index, one) }
    invariant every one in tempting[..at] {
      if is_worth_taking(self, index, one) { found.has(one) }
    }

    if @loses_nothing_in(@moved(index, site), had, mover: index) { found.push(site) }
  }

  found
}

// Those that it could have if its neighbors had no say.
fn Colony.better_sites(self, index: Int) -> List<Site> {
  require 0 <= index < @eels.size
  claim every site: Site { result.has(site) == is_tempting(self, index, site) }
  claim if @outlook(index).is_content() {
    every site in result {
      @outlook_at(index, site).is_content() and @eels[index].mate is not none
    }
  }

  proof seabed.every_site_is_listed()
  home = @eels[index].site
  range = if @outlook(index).is_content() { edging_range } else { roaming_range }
  to_beat = @appeal(index, home)
  seabed.all_sites.filter(
    site => @is_free(site) and home.distance(site) <= range and @appeal(index, site) > to_beat
  )
}

// Of equals, an eel takes the nearest.
fn Colony.favorite(self, index: Int, sites: [Site]) -> Site? {
  sites.max_by(site => (@appeal(index, site), -@eels[index].site.distance(site)))
}
