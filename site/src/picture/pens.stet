// Setting up a canvas's pen, and small shapes that all of the picture uses.
import browser
import math { tau }
import ./camera { Point }

pub type Pen = CanvasRenderingContext2D

// Sets a pen up to draw the picture on a canvas this wide. This also wipes the canvas.
pub fn resize(pen: Pen, pixels: Int) {
  scale = F64(pixels) / camera.width
  pen.canvas.width = pixels
  pen.canvas.height = (camera.height * scale).round()
  pen.scale(scale, scale)
  pen.line_cap = :round
  pen.line_join = :round
}

// A browser takes its canvases away while it restarts its graphics. Not all can be asked.
pub fn is_lost(pen: Pen) -> Bool {
  pen.is_context_lost() catch _ { false }
}

// A canvas that's given back is blank, and its pen has been reset. That shows in its line cap,
// which `resize` makes round. So nothing may leave it otherwise, or every frame would start afresh.
pub fn is_ready(pen: Pen, pixels: Int) -> Bool {
  pen.canvas.width == pixels and pen.line_cap == :round
}

// Use this for square ends, since it puts back the line cap that `is_ready` looks for.
pub fn stroke_with_square_ends(pen: Pen) {
  pen.line_cap = :butt
  pen.stroke()
  pen.line_cap = :round
}

pub fn trace_line(pen: Pen, points: [Point]) {
  pen.begin_path()
  for point in points { pen.line_to(point.x, point.y) }
}

pub fn line(pen: Pen, points: [Point], color: Str, width: F64) {
  trace_line(pen, points)
  pen.stroke_style = color
  pen.line_width = width
  pen.stroke()
}

pub fn oval(pen: Pen, center: Point, half_width: F64, half_height: F64, color: Str) {
  pen.begin_path()
  pen.ellipse(center.x, center.y, half_width, half_height, 0, 0, tau)
  pen.fill_style = color
  pen.fill()
}

pub fn dot(pen: Pen, center: Point, radius: F64, color: Str) {
  oval(pen, center, radius, radius, color)
}

// Red, green and blue, each from 0 to 255.
pub data Color { r: F64, g: F64, b: F64 }
pub Color is vector

pub fn Color.toward(self, other: Color, fraction: F64) -> Color {
  self + (other - self) * fraction.clamp(0.0, 1.0)
}

pub fn Color.css(self, opacity: F64 = 1.0) -> Text {
  "rgb({@r.round()} {@g.round()} {@b.round()} / {opacity})"
}
