// The floor of the tank: the sites where a burrow can be, and the height of the sand.
//
// The rules measure everything in whole units. Sites are 100 units apart, and an eel stands about
// 250 tall. x runs from left to right, and y from the front glass to the back.
import json { Json }

pub const spacing = 100
pub const columns = 21
pub const rows = 11
pub const width = (columns - 1) * spacing
pub const depth = (rows - 1) * spacing

pub const level_sand = 60
pub const highest_sand = 360

// How much one beat of digging adds or takes away, right under the hand.
const handful = 24

pub type Column = Int where 0 <= it < columns
pub type Row = Int where 0 <= it < rows
pub type Height = Int where 0 <= it <= highest_sand

// Any place on the bed.
pub data Spot { x: Int, y: Int } where 0 <= x <= width and 0 <= y <= depth

// A place where an eel can dig.
pub data Site { column: Column, row: Row }
pub Site is Json

pub const all_sites: List<Site> =
  List.filled_by(columns * rows, i => Site { column: i % columns, row: i / columns })

pub proof fn every_site_is_listed() {
  claim every site: Site { all_sites.has(site) }

  prove every site: Site { all_sites[site.row * columns + site.column] == site }
}

// The spot on the bed that's nearest to any point.
pub fn Spot.nearest(x: Int, y: Int) -> Spot { Spot { x: x.clamp(0, width), y: y.clamp(0, depth) } }

pub fn Spot.squared_distance(self, other: Spot) -> Int {
  (@x - other.x) * (@x - other.x) + (@y - other.y) * (@y - other.y)
}

pub fn Spot.distance(self, other: Spot) -> Int { @squared_distance(other).isqrt() }

pub fn Site.spot(self) -> Spot { Spot { x: @column * spacing, y: @row * spacing } }
pub fn Site.distance(self, other: Site) -> Int { @spot().distance(other.spot()) }

// Whether the sites touch, side by side or at a corner.
pub fn Site.is_beside(self, other: Site) -> Bool {
  self != other and (@column - other.column).abs() <= 1 and (@row - other.row).abs() <= 1
}

pub proof fn beside_is_nearest(a: Site, b: Site) {
  claim a.is_beside(b) == (a != b and a.distance(b) < 2 * spacing)
}

// The height of the sand at each site, row by row from the front.
pub type Sand { heights: List<Height> } where heights.size == columns * rows
pub Sand is Json

pub fn Sand.level() -> Sand { Sand { heights: List.filled(columns * rows, level_sand) } }

pub fn Sand.height(self, site: Site) -> Height { @heights[site.row * columns + site.column] }

// Between sites, the sand slopes evenly from one to the next.
pub fn Sand.height_at(self, spot: Spot) -> Int {
  column = min(spot.x / spacing, columns - 2)
  row = min(spot.y / spacing, rows - 2)
  (right, back) = (spot.x - column * spacing, spot.y - row * spacing)
  corner = row * columns + column
  near = blend(@heights[corner], @heights[corner + 1], right)
  far = blend(@heights[corner + columns], @heights[corner + columns + 1], right)
  blend(near, far, back)
}

// The sand at a spot is no lower and no higher than at the sites that are within a space of it.
pub proof fn sand_is_between_its_sites(sand: Sand, spot: Spot, low: Int, high: Int) {
  require every site: Site { is_between_if_near(sand, site, spot, low, high) }

  claim low <= sand.height_at(spot) <= high

  spec column = min(spot.x / spacing, columns - 2)
  spec row = min(spot.y / spacing, rows - 2)
  prove is_between_if_near(sand, Site { column, row }, spot, low, high)
  prove is_between_if_near(sand, Site { column: column + 1, row }, spot, low, high)
  prove is_between_if_near(sand, Site { column, row: row + 1 }, spot, low, high)
  prove is_between_if_near(sand, Site { column: column + 1, row: row + 1 }, spot, low, high)
}

pub spec fn is_between_if_near(sand: Sand, site: Site, spot: Spot, low: Int, high: Int) -> Bool {
  if (site.column * spacing - spot.x).abs() < spacing
      and (site.row * spacing - spot.y).abs() < spacing {
    low <= sand.height(site) <= high
  } else {
    true
  }
}

fn blend(from: Int, to: Int, units: Int) -> Int {
  claim if 0 <= units <= spacing and from >= 0 and to >= 0 {
    min(from, to) <= result <= max(from, to)
  }

  claim if units == 0 { result == from }
  claim if units == spacing { result == to }

  (from * (spacing - units) + to * units) / spacing
}

// Pours sand on a spot. It runs down the sides, so a dune widens as it grows.
pub fn Sand.heap(edit self, spot: Spot) {
  peak = min(@height_at(spot) + handful, highest_sand)
  for i, site in all_sites {
    @heights[i] = (peak - fall(site.spot().distance(spot))).clamp(@heights[i], highest_sand)
  }
}

// Digs at a spot. The sides cave in, so a hollow widens as it deepens.
pub fn Sand.scoop(edit self, spot: Spot) {
  bottom = max(@height_at(spot) - handful, 0)
  for i, site in all_sites {
    @heights[i] = (bottom + fall(site.spot().distance(spot))).clamp(0, @heights[i])
  }
}

// How far loose sand has fallen at a distance from a dune's top. The top is round, and the sides
// approach a slope of one in one.
fn fall(distance: Int) -> Int {
  roundness = 150
  (distance * distance + roundness * roundness).isqrt() - roundness
}
