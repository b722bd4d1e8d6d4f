// Maps of the whole tank, for someone who's deciding how to shape it.
import ./current { Current }
import ./needs { Company, Percent }
import ./seabed { Sand, Site }
import ./sight

// All that the maps depend on. It changes far less often than the colony does.
pub data Layout { sand: Sand, flow: Current, burrows: List<Site> }

// How much of the food that it needs a newcomer would find at each free site.
pub fn Layout.food_map(self) -> List<(Site, Percent)> {
  company = Company { strangers: @burrows }
  seabed.all_sites
    .filter(site => not @burrows.has(site))
    .map(site => (site, needs.outlook(@sand, @flow, site, company).food))
}

// Each two eels that can see each other, as positions in the colony.
pub fn Layout.sight_lines(self) -> List<(Int, Int)> {
  claim every line in result {
    0 <= line.0 < line.1 < @burrows.size
      and sight.can_see(@sand, @burrows[line.0], @burrows[line.1])
  }

  claim every second in 0..@burrows.size { @has_lines_to(second, second, result) }

  var lines = List<(Int, Int)>()
  for second, site in @burrows {
    for first in 0..second {
      invariant every done in 0..second { @has_lines_to(done, done, lines) }
      invariant @has_lines_to(second, first, lines)

      if sight.can_see(@sand, @burrows[first], site) { lines.push((first, second)) }
    }
  }

  lines
}

// Whether there's a line to an eel from each of the first `count` that it can see.
pub spec fn Layout.has_lines_to(self, second: Int, count: Int, lines: [(Int, Int)]) -> Bool {
  require count <= second and 0 <= second < @burrows.size

  every first in 0..count {
    if sight.can_see(@sand, @burrows[first], @burrows[second]) { lines.has((first, second)) }
  }
}
