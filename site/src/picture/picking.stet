// Which eel a press means.
import ./camera { Point }
import ./eels { girth, hole }
import ./frames { Line }
import ./poses
import ./scene { Scene }
import ../rules/colony { Colony }

// These are in the picture's pixels.
const widest_miss = 45.0
const standing_height = 100.0

// Tags are painted over everything else, so they come first.
pub fn eel_at(tank: Colony, scene: Scene, point: Point) -> Int? {
  // A press on a tag chooses the eel that the tag belongs to.
  claim if scene.sheet is some(sheet) {
    every tag in sheet.tags {
      if tag.frame.covers(sheet.pixel_at(point)) { result == tag.owner }
    }
  }

  if scene.sheet is some(sheet) and sheet.owner_at(point) is some(owner) { return owner }
  resident_at(tank, scene, point)
}

// A press in a burrow means its eel, so that one that's behind another can still be chosen. Any
// other means the nearest eel, if one is close, and of several that it's on, the one painted last.
fn resident_at(tank: Colony, scene: Scene, point: Point) -> Int? {
  offsets = tank.eels.map(one => point - camera.above(tank.sand, one.site.spot()))
  front_to_back = poses.back_to_front(tank).reversed()
  if front_to_back.first_where(i => is_in_hole(offsets[i] / poses.size_of(tank, i))) is some(i) {
    return i
  }

  nearest = try front_to_back.min_by(i => miss(tank, scene, i, offsets[i]))
  if miss(tank, scene, nearest, offsets[nearest]) < widest_miss { nearest } else { none }
}

fn is_in_hole(offset: Point) -> Bool { (offset.x / hole.x).hypot(offset.y / hole.y) <= 1.0 }

// How far a press is from an eel, given its offset from the burrow. A shy eel ducks as the hand
// comes, so the place where it stands counts as well as its body.
fn miss(tank: Colony, scene: Scene, index: Int, offset: Point) -> F64 {
  upright = Line { from: Point {}, to: Point { y: -standing_height } }
  var gap = upright.distance_to(offset) + 0.1 * offset.length()
  size = poses.size_of(tank, index)
  spine = scene.spine(tank, index)
  for i in 1..spine.size {
    part = Line { from: spine[i - 1] * size, to: spine[i] * size }
    gap = min(gap, max(part.distance_to(offset) - size * girth / 2.0, 0.0))
  }

  gap
}
