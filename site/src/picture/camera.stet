// Where things in the tank appear in the picture, which looks down on the bed through the front
// glass.
import ../rules/seabed { Sand, Spot }

pub const width = 1000.0
pub const height = 640.0

// About how much shorter a step toward the back looks than a step to the side.
pub const foreshortening = 0.7

const middle = F64(seabed.width) / 2.0

// A point of the picture, with y pointing down.
pub data Point { x: F64 = 0.0, y: F64 = 0.0 }
pub Point is vector

pub fn Point.length(self) -> F64 { @x.hypot(@y) }

// The picture's pixels to one of the tank's units, at a distance from the front glass.
pub fn scale(y: F64) -> F64 { 0.455 / (1.0 + y / 3400.0) }

pub fn project(x: F64, y: F64, z: F64) -> Point {
  Point { x: width / 2.0 + (x - middle) * scale(y), y: -700.0 + (2900.0 - 1.2 * z) * scale(y) }
}

// The x in the tank that appears at `picture_x`, at a distance from the front glass.
pub fn unproject(picture_x: F64, y: F64) -> F64 { middle + (picture_x - width / 2.0) / scale(y) }

// The x and y in the tank of a place that's measured along and across a current.
pub fn from_flow(angle: F64, along: F64, across: F64) -> (F64, F64) {
  (cos, sin) = (angle.cos(), angle.sin())
  (along * cos - across * sin + middle, along * sin + across * cos + F64(seabed.depth) / 2.0)
}

// The height of the sand as it's drawn. Its corners are rounded off, and beyond the bed it runs
// down to the level.
pub fn surface(sand: Sand, x: F64, y: F64) -> F64 {
  (column, row) = (x.to_int_clamped(-9999, 9999), y.to_int_clamped(-9999, 9999))
  var total = 0
  for (dx, dy) in [(-30, -12), (12, -30), (30, 12), (-12, 30)] {
    total += sand.height_at(Spot.nearest(column + dx, row + dy))
  }

  nearest = Spot.nearest(column, row)
  beyond = F64(column - nearest.x).hypot(F64(row - nearest.y))
  mix(F64(total) / 4.0, F64(seabed.level_sand), ease(beyond / 420.0))
}

pub fn on_sand(sand: Sand, x: F64, y: F64) -> Point { project(x, y, surface(sand, x, y)) }

pub fn above(sand: Sand, spot: Spot, lift: F64 = 0.0) -> Point {
  (x, y) = (F64(spot.x), F64(spot.y))
  project(x, y, surface(sand, x, y) + lift)
}

// The spot that's seen at a point of the picture. Open water counts as the back of the bed.
pub fn spot_at(sand: Sand, point: Point) -> Spot {
  var y = 0
  while y < seabed.depth and on_sand(sand, unproject(point.x, F64(y)), F64(y)).y > point.y {
    y += 5
  }

  Spot.nearest(unproject(point.x, F64(y)).round().to_int_clamped(), y)
}

pub fn mix(from: F64, to: F64, fraction: F64) -> F64 { from + (to - from) * fraction }

// Rises smoothly from 0 to 1 as `t` does, and is flat on either side.
pub fn ease(t: F64) -> F64 {
  within = t.clamp(0.0, 1.0)
  within * within * (3.0 - 2.0 * within)
}

// A number from 0 to 1 that looks random, and is always the same for the same arguments.
pub fn scatter(a: Int, b: Int = 0) -> F64 {
  ((F64(a) * 12.9898 + F64(b) * 78.233 + 1.0).sin() * 43758.5453).floor_mod(1.0)
}
