// The visitor's hand, in a diver's glove.
import browser
import math { tau }
import ./camera { Point }
import ./pens { Pen }
import ../rules/hand { Hand }

// Each digit runs from a knuckle to its tip. The origin is the tip of the forefinger.
const digits = [
  (Point { x: 6.0, y: -34.0 }, Point { x: 0.0, y: -4.0 }),
  (Point { x: 15.0, y: -33.0 }, Point { x: 12.0, y: -12.0 }),
  (Point { x: 23.0, y: -34.0 }, Point { x: 22.0, y: -15.0 }),
  (Point { x: 30.0, y: -37.0 }, Point { x: 31.0, y: -21.0 }),
  (Point { x: 8.0, y: -52.0 }, Point { x: -9.0, y: -34.0 }),
]

pub fn draw(pen: Pen, tip: Point, near: Hand, seconds: F64) {
  pen.save()
  pen.translate(tip.x, tip.y)
  draw_stir(pen, near, seconds)
  arm = pen.create_linear_gradient(24, -60, 44, -150)
  arm.add_color_stop(0, "rgb(18 48 66 / 0.9)")
  arm.add_color_stop(1, "rgb(18 48 66 / 0)")
  pens.trace_line(pen, [Point { x: 23.0, y: -58.0 }, Point { x: 44.0, y: -150.0 }])
  pen.stroke_style = arm
  pen.line_width = 27
  pen.stroke()
  for (color, edge) in [("#12303f", 3.0), ("#f4f8f6", 0.0)] {
    for (knuckle, end) in digits { pens.line(pen, [knuckle, end], color, 8.0 + edge) }
    pens.line(pen, [Point { x: 18.0, y: -40.0 }, Point { x: 21.0, y: -52.0 }], color, 31.0 + edge)
  }

  pen.restore()
}

// Rings spread from a hand that's stirring the water, and die away as it settles.
fn draw_stir(pen: Pen, near: Hand, seconds: F64) {
  strength = min(F64(near.stir) / 90.0, 1.0)
  for i in 0..3 {
    age = (seconds * 1.6 + F64(i) / 3.0).floor_mod(1.0)
    pen.begin_path()
    pen.ellipse(0, 0, 14.0 + 80.0 * age, 7.0 + 40.0 * age, 0, 0, tau)
    pen.stroke_style = "rgb(255 255 255 / {0.6 * strength * (1.0 - age)})"
    pen.line_width = 2
    pen.stroke()
  }
}
