// The open water behind the bed, and the light that falls through it.
import browser
import math
import ./camera { Point, scatter }
import ./pens { Color, Pen }
import ../rules/seabed { Sand }

// What distant things fade to.
pub const haze = Color { r: 24.0, g: 122.0, b: 146.0 }

pub fn draw_backdrop(pen: Pen, seconds: F64) {
  blue = pen.create_linear_gradient(0, 0, 0, 260)
  blue.add_color_stop(0, "#0a4468")
  blue.add_color_stop(1, haze.css())
  pen.fill_style = blue
  pen.fill_rect(0, 0, camera.width, camera.height)
  draw_reef(pen, 1, 235.0, "rgb(10 78 108 / 0.3)")
  draw_school(pen, seconds)
  draw_reef(pen, 2, 262.0, "rgb(8 72 100 / 0.42)")
}

// A distant reef, which is high at the sides and dips in the middle.
fn draw_reef(pen: Pen, seed: Int, base: F64, color: Str) {
  pen.begin_path()
  for i in 0..=44 {
    x = F64(i) * 23.0 + scatter(i, seed) * 14.0
    side = camera.ease((x - 520.0).abs() / 420.0 - 0.2)
    top = base - side * (62.0 + 46.0 * scatter(i, seed + 10) + 24.0 * (x / 70.0 + F64(seed)).sin())
    radius = 14.0 + 16.0 * scatter(i, seed + 20)
    pen.move_to(x - radius, 330)
    pen.arc(x, top + radius, radius, math.pi, 0)
    pen.line_to(x + radius, 330)
  }

  pen.fill_style = color
  pen.fill()
}

fn draw_school(pen: Pen, seconds: F64) {
  pen.begin_path()
  for i in 0..22 {
    x = (seconds * 15.0 + 420.0 + scatter(i, 1) * 230.0).floor_mod(1500.0) - 250.0
    y = 62.0 + scatter(i, 2) * 62.0 + 12.0 * (x / 110.0).sin() + 2.0 * (seconds + F64(i)).sin()
    size = 5.0 + 3.0 * scatter(i, 3)
    pen.move_to(x + size, y)
    pen.quadratic_curve_to(x, y - size * 0.8, x - size * 1.5, y + size * 0.4)
    pen.line_to(x - size * 1.5, y - size * 0.4)
    pen.quadratic_curve_to(x, y + size * 0.8, x + size, y)
  }

  pen.fill_style = "rgb(6 56 84 / 0.45)"
  pen.fill()
}

pub fn draw_night(pen: Pen, darkness: F64) {
  if darkness == 0.0 { return }
  pen.fill_style = "rgb(2 18 62 / {0.78 * camera.ease(darkness)})"
  pen.fill_rect(0, 0, camera.width, camera.height)
}

pub fn draw_sunbeams(pen: Pen, seconds: F64) {
  glow = pen.create_linear_gradient(0, 0, 0, 420)
  glow.add_color_stop(0, "rgb(200 245 255 / 0.075)")
  glow.add_color_stop(1, "rgb(200 245 255 / 0)")
  pen.fill_style = glow
  for i in 0..11 {
    x = 30.0 + F64(i) * 74.0 + 46.0 * (seconds * 0.13 + F64(i) * 2.3).sin()
    half = 8.0 + 34.0 * scatter(i, 4)
    pens.trace_line(pen, [
      Point { x: x - half, y: 0.0 },
      Point { x: x + half, y: 0.0 },
      Point { x: x * 1.2 + 60.0 + half * 2.0, y: 420.0 },
      Point { x: x * 1.2 + 60.0 - half * 2.0, y: 420.0 },
    ])
    pen.fill()
  }
}

// The net of light that waves on the surface cast on the sand.
pub fn draw_caustics(pen: Pen, sand: Sand, seconds: F64) {
  (across, deep) = (19, 10)
  knots = List.filled_by(across * deep, i => knot(sand, i % across, i / across, seconds))
  pen.line_width = 3.5
  for row in 0..deep - 1 {
    pen.stroke_style = "rgb(255 253 235 / {0.15 - 0.015 * F64(row)})"
    for column in 0..across - 1 {
      i = row * across + column
      draw_cell(pen, [knots[i], knots[i + 1], knots[i + across + 1], knots[i + across]])
    }
  }
}

fn knot(sand: Sand, column: Int, row: Int, seconds: F64) -> Point {
  phase = scatter(column, row) * 40.0
  x = F64(column) * 150.0 - 400.0 + F64(row % 2) * 60.0 + 48.0 * (seconds * 0.6 + phase).sin()
  y = F64(row) * 135.0 - 220.0 + 44.0 * (seconds * 0.47 + phase * 1.7).cos()
  camera.on_sand(sand, x, y)
}

// A rounded loop, through the middle of each side of a cell.
fn draw_cell(pen: Pen, corners: [Point; 4]) {
  pen.begin_path()
  start = (corners[3] + corners[0]) / 2.0
  pen.move_to(start.x, start.y)
  for i, corner in corners {
    next = (corner + corners[(i + 1) % 4]) / 2.0
    pen.quadratic_curve_to(corner.x, corner.y, next.x, next.y)
  }

  pen.stroke()
}
