// Who can see whom. Alarm travels along these lines, and so does the comfort of having a lookout.
import ./seabed { Sand, Site, Spot }

// The water is too hazy to make out a neighbor beyond this.
pub const range = 550

// A wary eel keeps low, so this is well under its full height.
pub const eye_height = 110

// A line of sight is checked against the sand at the ends of this many equal parts.
const parts = 12

pub fn can_see(sand: Sand, a: Site, b: Site) -> Bool {
  claim result
    == (a != b
      and a.spot().squared_distance(b.spot()) <= 550 * 550
      and every twelfths in 1..12 { is_above_the_sand(sand, a, b, twelfths) })

  a != b and is_in_range(a, b) and not is_blocked(sand, a, b)
}

// Whether the line from one eel's eyes to another's is clear, some twelfths of the way along.
pub spec fn is_above_the_sand(sand: Sand, a: Site, b: Site, twelfths: Int) -> Bool {
  opaque

  require 0 <= twelfths <= 12

  eyes = 110 + (sand.height(a) * (12 - twelfths) + sand.height(b) * twelfths) / 12
  sand.height_at(spot_along(a, b, twelfths)) <= eyes
}

pub spec fn spot_along(a: Site, b: Site, twelfths: Int) -> Spot {
  require 0 <= twelfths <= 12

  Spot {
    x: (a.column * (12 - twelfths) + b.column * twelfths) * 100 / 12,
    y: (a.row * (12 - twelfths) + b.row * twelfths) * 100 / 12,
  }
}

pub fn is_in_range(a: Site, b: Site) -> Bool {
  a.spot().squared_distance(b.spot()) <= range * range
}

// Working inward from both ends at once gives the same answer whichever eel is looking.
fn is_blocked(sand: Sand, a: Site, b: Site) -> Bool {
  claim result == any part in 1..parts { not is_above_the_sand(sand, a, b, part) }

  prove every part in 1..parts {
    is_above_the_sand(sand, a, b, part) == not is_buried(sand, a, b, part)
      and is_above_the_sand(sand, a, b, part) == not is_buried(sand, b, a, parts - part)
  }

  (parts / 2).any_below(i => is_buried(sand, a, b, i + 1) or is_buried(sand, b, a, i + 1))
}

// Whether the line from one eel's eyes to another's is under the sand, `part` parts along.
fn is_buried(sand: Sand, from: Site, to: Site, part: Int) -> Bool {
  require 0 <= part <= parts
  claim result == not is_above_the_sand(sand, from, to, part)
  claim result == not is_above_the_sand(sand, to, from, parts - part)

  (start, end) = (from.spot(), to.spot())
  spot = Spot.nearest(between(start.x, end.x, part), between(start.y, end.y, part))
  sand.height_at(spot) > between(sand.height(from), sand.height(to), part) + eye_height
}

fn between(from: Int, to: Int, part: Int) -> Int { (from * (parts - part) + to * part) / parts }

// No eel can watch another without being seen by it.
pub proof fn sight_is_mutual(sand: Sand, a: Site, b: Site) {
  claim can_see(sand, a, b) == can_see(sand, b, a)
}

// Though a line is checked at only a few points, no eel sees through a ridge that's two sites thick
// and higher than the eyes of both. This one runs from the front glass to the back.
pub proof fn a_ridge_hides_left_from_right(sand: Sand, a: Site, b: Site, column: Int) {
  spec eyes = max(sand.height(a), sand.height(b)) + 110

  require a.column <= column < b.column
  require every site: Site {
    if column <= site.column <= column + 1 { sand.height(site) > eyes }
  }

  claim not can_see(sand, a, b)

  if b.column - a.column <= 5 {
    // The first point that's checked past the ridge's near edge is on top of it.
    spec twelfths = (column - a.column) * 12 / (b.column - a.column) + 1
    seabed.sand_is_between_its_sites(
      sand,
      spot_along(a, b, twelfths),
      eyes + 1,
      seabed.highest_sand,
    )
    prove not is_above_the_sand(sand, a, b, twelfths)
  }
}

// And this one runs from side to side.
pub proof fn a_ridge_hides_front_from_back(sand: Sand, a: Site, b: Site, row: Int) {
  spec eyes = max(sand.height(a), sand.height(b)) + 110

  require a.row <= row < b.row
  require every site: Site {
    if row <= site.row <= row + 1 { sand.height(site) > eyes }
  }

  claim not can_see(sand, a, b)

  if b.row - a.row <= 5 {
    spec twelfths = (row - a.row) * 12 / (b.row - a.row) + 1
    seabed.sand_is_between_its_sites(
      sand,
      spot_along(a, b, twelfths),
      eyes + 1,
      seabed.highest_sand,
    )
    prove not is_above_the_sand(sand, a, b, twelfths)
  }
}

// Neighbors do see each other if no sand rises above the eyes of either.
pub proof fn low_sand_hides_nobody(sand: Sand, a: Site, b: Site) {
  spec eyes = min(sand.height(a), sand.height(b)) + 110

  require a != b and is_in_range(a, b)
  require every site: Site { sand.height(site) <= eyes }

  claim can_see(sand, a, b)

  prove every twelfths in 1..12 { is_above_the_sand(sand, a, b, twelfths) } by {
    seabed.sand_is_between_its_sites(sand, spot_along(a, b, twelfths), 0, eyes)
  }
}
