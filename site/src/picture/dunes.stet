// The sand. It's painted in thin strips from back to front, so a dune hides what's behind it.
import browser
import ./camera { Point, ease, scatter }
import ./pens { Color, Pen }
import ./water
import ../rules/seabed { Sand }

// The strips run on past the front glass, until even the highest sand has left the picture.
const farthest = 1420.0
const strip_depth = 12.0
const strip_count = 142
const column_width = 12.5
const column_count = 81

const sunlit = Color { r: 248.0, g: 224.0, b: 172.0 }
const shaded = Color { r: 78.0, g: 108.0, b: 112.0 }

// The sand's height along each strip, at evenly spaced columns of the picture.
pub type Relief {
  heights: List<List<F64>>,
  // For each strip, the highest point of the picture that it or any nearer strip reaches.
  skylines: List<List<F64>>,
}

pub fn Relief.new(sand: Sand) -> Relief {
  heights = List.filled_by(strip_count, strip => List.filled_by(column_count, column => {
    y = depth_of(strip)
    camera.surface(sand, camera.unproject(F64(column) * column_width, y), y)
  }))

  var skylines = List.filled(strip_count, List.filled(column_count, camera.height))
  for strip in reverse 0..strip_count - 1 {
    for column in 0..column_count {
      top = camera.project(0.0, depth_of(strip), heights[strip][column]).y
      skylines[strip][column] = min(top, skylines[strip + 1][column])
    }
  }

  Relief { heights, skylines }
}

fn depth_of(strip: Int) -> F64 { farthest - F64(strip) * strip_depth }

fn Relief.point(self, strip: Int, column: Int) -> Point {
  y = camera.project(0.0, depth_of(strip), @heights[strip][column]).y
  Point { x: F64(column) * column_width, y }
}

// Limits drawing to what no dune hides, near `x` in the picture and at a depth of `y` in the tank.
pub fn Relief.clip(self, pen: Pen, x: F64, y: F64) {
  strip = ((farthest - y) / strip_depth + 6.0).to_int_clamped(0, strip_count - 1)
  middle = (x / column_width).to_int_clamped(0, column_count - 1)
  (first, last) = (max(middle - 12, 0), min(middle + 12, column_count - 1))
  pen.begin_path()
  pen.move_to(F64(first) * column_width, 0)
  for column in first..=last {
    pen.line_to(F64(column) * column_width, @skylines[strip][column])
  }

  pen.line_to(F64(last) * column_width, 0)
  pen.clip()
}

pub fn Relief.draw(self, pen: Pen) {
  for strip in 1..strip_count - 1 {
    pen.global_alpha = ease(F64(strip) / 16.0)
    @draw_strip(pen, strip)
    pen.global_alpha = ease(F64(strip - 14) / 60.0)
    if strip > 2 { @draw_grains(pen, strip - 2) }
    if strip % 4 == 0 { @draw_ripple(pen, strip - 2) }
  }

  pen.global_alpha = 1.0
}

fn Relief.draw_strip(self, pen: Pen, strip: Int) {
  shades = pen.create_linear_gradient(0, 0, camera.width, 0)
  pen.begin_path()
  for column in 0..column_count {
    shades.add_color_stop(F64(column) / F64(column_count - 1), @color(strip, column).css())
    point = @point(strip, column)
    pen.line_to(point.x, point.y)
  }

  // Each strip runs a little way under the next, so that no seam shows.
  for column in reverse 0..column_count {
    point = @point(strip + 1, column)
    pen.line_to(point.x, point.y + 2.0)
  }

  pen.fill_style = shades
  pen.fill()
}

// The sun is high and to the left. Higher sand is brighter too, so that terraces can be told apart.
fn Relief.color(self, strip: Int, column: Int) -> Color {
  y = depth_of(strip)
  (left, right) = (max(column - 2, 0), min(column + 2, column_count - 1))
  (far, near) = (max(strip - 3, 0), min(strip + 3, strip_count - 1))
  across = F64(right - left) * column_width / camera.scale(y)
  rise_right = (@heights[strip][right] - @heights[strip][left]) / across
  rise_back = (@heights[far][column] - @heights[near][column]) / (F64(near - far) * strip_depth)
  height = @heights[strip][column]
  light = 0.58 + 0.5 * rise_right - 0.28 * rise_back + height / 480.0
  side = (F64(column) / F64(column_count - 1) - 0.45).abs()
  mist = 0.06 + y / (3000.0 + 12.0 * height) + 0.5 * ease((y - 950.0) / 470.0) + 0.6 * side * side
  shaded.toward(sunlit, light).toward(water.haze, mist)
}

fn Relief.draw_grains(self, pen: Pen, strip: Int) {
  for i in 0..70 {
    place = scatter(strip, i) * F64(column_count - 1)
    column = place.to_int_clamped(0, column_count - 2)
    (left, right) = (@point(strip, column), @point(strip, column + 1))
    grain = left + (right - left) * (place - F64(column))
    pen.fill_style = if i % 3 == 0 { "rgb(255 250 230 / 0.5)" } else { "rgb(70 74 66 / 0.2)" }
    size = if i == 0 or i == 1 { 2.6 } else { 1.2 }
    pen.fill_rect(grain.x, grain.y + 4.0 * scatter(i, strip), size, size * 0.8)
  }
}

fn Relief.draw_ripple(self, pen: Pen, strip: Int) {
  crest = List.filled_by(column_count, column => {
    phase = F64(column) * 0.45 + F64(strip) * 0.2 + 2.0 * (F64(column + 3 * strip) * 0.13).sin()
    @point(strip, column) + Point { y: 2.6 * phase.sin() }
  })

  pens.line(pen, crest, "rgb(255 250 225 / 0.13)", 2.0)
  pens.line(pen, crest.map(point => point + Point { y: 2.2 }), "rgb(50 80 86 / 0.08)", 2.6)
}
