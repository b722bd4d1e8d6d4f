// Who can see whom. Alarm travels along these lines, and so does the comfort of having a lookout.
import ./seabed { Sand, Site, Spot }

// The water is too hazy to make out a neighbor beyond this.
pub const range = 550

// A wary eel keeps low, so this is well under its full height.
pub const eye_height = 110

// A line of sight is checked against the sand at the ends of this many equal parts.
const parts = 12

pub fn can_see(sand: Sand, a: Site, b: Site) -> Bool {
  claim if result {
    a != b and a.spot().squared_distance(b.spot()) <= range * range
  }

  a != b and is_in_range(a, b) and not is_blocked(sand, a, b)
}

pub fn is_in_range(a: Site, b: Site) -> Bool {
  a.spot().squared_distance(b.spot()) <= range * range
}

// Working inward from both ends at once gives the same answer whichever eel is looking.
fn is_blocked(sand: Sand, a: Site, b: Site) -> Bool {
  (parts / 2).any_below(i => is_buried(sand, a, b, i + 1) or is_buried(sand, b, a, i + 1))
}

// Whether the line from one eel's eyes to another's is under the sand, `part` parts along.
fn is_buried(sand: Sand, from: Site, to: Site, part: Int) -> Bool {
  (start, end) = (from.spot(), to.spot())
  spot = Spot.nearest(between(start.x, end.x, part), between(start.y, end.y, part))
  sand.height_at(spot) > between(sand.height(from), sand.height(to), part) + eye_height
}

fn between(from: Int, to: Int, part: Int) -> Int { (from * (parts - part) + to * part) / parts }

// No eel can watch another without being seen by it.
pub proof fn sight_is_mutual(sand: Sand, a: Site, b: Site) {
  claim can_see(sand, a, b) == can_see(sand, b, a)
}
