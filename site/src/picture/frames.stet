// Upright rectangles and straight lines, for laying out tags.
import ./camera { Point }

// This goes far beyond any screen, and keeps sums and areas from overflowing.
pub type Pixels = Int where -farthest <= it <= farthest
const farthest = 1_000_000

pub fn to_pixels(length: F64) -> Pixels { length.round().to_int_clamped(-farthest, farthest) }

pub data Frame { x: Pixels, y: Pixels, width: Pixels, height: Pixels }

pub fn Frame.is_apart_from(self, other: Frame) -> Bool {
  @x + @width < other.x
    or other.x + other.width < @x
    or @y + @height < other.y
    or other.y + other.height < @y
}

// How far a pixel is outside the frame, across or down, whichever is further.
pub fn Frame.gap_to(self, x: Pixels, y: Pixels) -> Int {
  max(max(@x - x, x - @x - @width), max(@y - y, y - @y - @height))
}

pub fn Frame.shared_area(self, other: Frame) -> Int {
  across = min(@x + @width, other.x + other.width) - max(@x, other.x)
  down = min(@y + @height, other.y + other.height) - max(@y, other.y)
  max(across, 0) * max(down, 0)
}

pub fn Frame.around(center: Point, width: Pixels, height: Pixels) -> Frame {
  x = to_pixels(center.x - F64(width) / 2.0)
  y = to_pixels(center.y - F64(height) / 2.0)
  Frame { x, y, width, height }
}

// A tag has round ends, so it's everything within half its height of this line.
pub fn Frame.spine(self) -> Line {
  radius = F64(@height) / 2.0
  y = F64(@y) + radius
  Line { from: Point { x: F64(@x) + radius, y }, to: Point { x: F64(@x + @width) - radius, y } }
}

// Whether a point is in the frame, and not beyond its round ends.
pub fn Frame.covers(self, point: Point) -> Bool {
  @gap_to(to_pixels(point.x), to_pixels(point.y)) <= 0
    and @spine().distance_to(point) <= F64(@height) / 2.0
}

pub data Line { from: Point, to: Point }

pub fn Line.nearest_to(self, point: Point) -> Point {
  (way, offset) = (@to - @from, point - @from)
  squared = way.x * way.x + way.y * way.y
  if squared == 0.0 { return @from }
  @from + way * ((offset.x * way.x + offset.y * way.y) / squared).clamp(0.0, 1.0)
}

pub fn Line.distance_to(self, point: Point) -> F64 { (@nearest_to(point) - point).length() }

pub fn Line.crosses(self, other: Line) -> Bool { @parts(other) and other.parts(self) }

// Whether the ends of another line are on opposite sides of this one.
fn Line.parts(self, other: Line) -> Bool { @side_of(other.from) * @side_of(other.to) < 0.0 }

fn Line.side_of(self, point: Point) -> F64 {
  (@to.x - @from.x) * (point.y - @from.y) - (@to.y - @from.y) * (point.x - @from.x)
}

// How close two lines come.
pub fn Line.gap_to(self, other: Line) -> F64 {
  if @crosses(other) { return 0.0 }
  min(
    min(@distance_to(other.from), @distance_to(other.to)),
    min(other.distance_to(@from), other.distance_to(@to)),
  )
}
