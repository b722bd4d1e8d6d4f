// Paints a frame, layer by layer.
import browser
import ./camera
import ./dunes { Relief }
import ./pens { Pen }
import ./water
import ../rules/colony { Colony }
import ../rules/seabed { Sand }

// The sand is slow to paint and seldom changes, so it's kept on a canvas of its own.
pub type Painter { pen: Pen, sand_pen: Pen, sand: Sand, relief: Relief }

pub fn Painter.new(canvas: HTMLCanvasElement) -> Painter? {
  spare = try document.create_element("canvas").as<HTMLCanvasElement>()
  Painter {
    pen: try canvas.get_context("2d"),
    sand_pen: try spare.get_context("2d"),
    sand: Sand.level(),
    relief: Relief(Sand.level()),
  }
}

pub fn Painter.paint(edit self, tank: Colony, seconds: F64) {
  @prepare(tank.sand)
  water.draw_backdrop(@pen, seconds)
  @pen.draw_image(@sand_pen.canvas, 0, 0, camera.width, camera.height)
  water.draw_caustics(@pen, tank.sand, seconds)
  water.draw_sunbeams(@pen, seconds)
}

// Matches the canvases to the screen, and repaints the sand if it's out of date.
fn Painter.prepare(edit self, sand: Sand) {
  ratio = min(window.device_pixel_ratio, 2.0)
  pixels = (F64(@pen.canvas.client_width) * ratio).to_int_clamped(320, 2400)
  is_resized = pixels != @sand_pen.canvas.width
  if is_resized { resize(@pen, pixels) }
  if is_resized or sand != @sand {
    @sand = sand
    @relief = Relief(sand)
    resize(@sand_pen, pixels)
    @relief.draw(@sand_pen)
  }
}

// This also wipes the canvas.
fn resize(pen: Pen, pixels: Int) {
  zoom = F64(pixels) / camera.width
  pen.canvas.width = pixels
  pen.canvas.height = (camera.height * zoom).round()
  pen.scale(zoom, zoom)
  pen.line_cap = :round
  pen.line_join = :round
}
