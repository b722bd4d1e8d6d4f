// Maps of the whole tank, for someone who's deciding how to shape it.
import ./current { Current }
import ./needs { Company, Percent }
import ./seabed { Sand, Site }
import ./sight

// All that the maps depend on. It changes far less often than the colony does.
pub data Layout { sand: Sand, flow: Current, burrows: List<Site> }

// How much of the food that it needs a newcomer would find at each free site.
pub fn Layout.food_map(self) -> List<(Site, Percent)> {
  company = Company { strangers: @burrows }
  seabed.all_sites
    .filter(site => not @burrows.has(site))
    .map(site => (site, needs.outlook(@sand, @flow, site, company).food))
}

// Each two eels that can see each other, as positions in the colony.
pub fn Layout.sight_lines(self) -> List<(Int, Int)> {
  var lines = List<(Int, Int)>()
  for second, site in @burrows {
    for first in 0..second {
      if sight.can_see(@sand, @burrows[first], site) { lines.push((first, second)) }
    }
  }

  lines
}
