// Upright rectangles, for laying out tags.
import ./camera { Point }

pub data Frame { x: Int, y: Int, width: Int, height: Int }

pub fn Frame.is_apart_from(self, other: Frame) -> Bool {
  @x + @width < other.x
    or other.x + other.width < @x
    or @y + @height < other.y
    or other.y + other.height < @y
}

pub fn Frame.shared_area(self, other: Frame) -> Int {
  across = min(@x + @width, other.x + other.width) - max(@x, other.x)
  down = min(@y + @height, other.y + other.height) - max(@y, other.y)
  max(across, 0) * max(down, 0)
}

pub fn Frame.around(center: Point, width: Int, height: Int) -> Frame {
  x = (center.x - F64(width) / 2.0).round().to_int_clamped()
  y = (center.y - F64(height) / 2.0).round().to_int_clamped()
  Frame { x, y, width, height }
}
