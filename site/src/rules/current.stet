// The current, and what an eel can reach in it.
import json { Json }
import math { tau }
import ./seabed { Sand, Site, Spot }

pub const heading_count = 16

// Which way the water flows. 0 is to the right, and 4 is toward the back.
pub type Heading = Int where 0 <= it < heading_count

// Faster water brings more food, so an eel can do with a smaller percent of what's in its reach.
// But it also swings each eel wider, so the nearest neighbor has to be further off.
pub table Strength | label: Str | speed: Int | share_needed: Int | room_needed: Int {
  lazy             | "Lazy"     | 10         | 75                | 140
  gentle           | "Gentle"   | 15         | 50                | 200
  brisk            | "Brisk"    | 20         | 35                | 280
}

pub data Current { heading: Heading = 0, strength: Strength = :gentle }
pub Strength is Json
pub Current is Json

// A place in the water, measured from the middle of the bed: `along` grows downstream, and `across`
// grows to the left of the flow. Plankton keeps its `across` and its `height` as it drifts.
pub data Place { along: Int, across: Int, height: Int }

// An eel's mouth is this far above the sand, and can dart this far to each side and up or down.
pub const mouth_height = 190
pub const side_reach = 90
pub const upward_reach = 60

// Each heading as a step of 1,000 units.
const steps: List<(Int, Int)> = List.filled_by(heading_count, heading => {
  angle = tau * F64(heading) / F64(heading_count)
  (thousandths(angle.cos()), thousandths(angle.sin()))
})

fn thousandths(fraction: F64) -> Int { (fraction * 1000.0).round().to_int_clamped(-1000, 1000) }

// The heading that's nearest to a direction.
pub fn heading_toward(x: F64, y: F64) -> Heading {
  (y.atan2(x) / tau * F64(heading_count)).round().to_int_clamped().floor_mod(heading_count)
}

pub fn Current.angle(self) -> F64 { tau * F64(@heading) / F64(heading_count) }

// Where an eel that lives at this site holds its mouth.
pub fn Current.mouth_at(self, sand: Sand, site: Site) -> Place {
  (dx, dy) = steps[@heading]
  (x, y) = (site.spot().x - seabed.width / 2, site.spot().y - seabed.depth / 2)
  Place {
    along: (x * dx + y * dy) / 1000,
    across: (y * dx - x * dy) / 1000,
    height: sand.height(site) + mouth_height,
  }
}

// The spot under a place, or none if that's beyond the bed.
pub fn Current.spot_under(self, place: Place) -> Spot? {
  (dx, dy) = steps[@heading]
  x = (place.along * dx - place.across * dy) / 1000 + seabed.width / 2
  y = (place.along * dy + place.across * dx) / 1000 + seabed.depth / 2
  if 0 <= x <= seabed.width and 0 <= y <= seabed.depth { Spot { x, y } } else { none }
}

// Whichever way the water flows, a mouth is over its own burrow. At the glass, rounding may put it
// just beyond the bed.
pub proof fn a_mouth_is_over_its_burrow(flow: Current, sand: Sand, site: Site) {
  spec mouth = flow.mouth_at(sand, site)

  claim mouth.height == sand.height(site) + 190
  claim -1200 < mouth.along < 1200
  claim match flow.spot_under(mouth) {
    some(spot) => (spot.x - site.spot().x).abs() <= 3 and (spot.y - site.spot().y).abs() <= 3
    none => site.column is 0 | 20 or site.row is 0 | 10
  }
}

pub fn Current.is_in_sand(self, sand: Sand, place: Place) -> Bool {
  spot = @spot_under(place) else return false
  sand.height_at(spot) > place.height
}

// Whether the line that a speck drifts along runs through this mouth's reach.
pub fn Place.is_in_line_with(self, mouth: Place) -> Bool {
  -side_reach <= @across - mouth.across < side_reach
    and -upward_reach <= @height - mouth.height < upward_reach
}

// Of two mouths that are exactly abreast, the one on the flow's right counts as first.
pub fn Place.is_ahead_of(self, other: Place) -> Bool {
  @along < other.along or (@along == other.along and @across < other.across)
}
