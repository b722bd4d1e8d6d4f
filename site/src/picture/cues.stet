// Rings and arrows that show what the hand is about to do.
import browser
import math { tau }
import ./camera { Point }
import ./pens { Pen }
import ../rules/seabed { Sand, Spot }

// The arrow is for aiming the current, and shows its angle.
pub type Cue = ring(center: Spot, radius: Int) | arrow(angle: F64)

pub fn Cue.draw(self, pen: Pen, sand: Sand) {
  match self {
    :ring(center, radius) => {
      pen.set_line_dash([2.0, 9.0])
      pens.line(pen, circle(sand, center, F64(radius)), "rgb(255 252 235 / 0.75)", 2.5)
      pen.set_line_dash(List<F64>())
    }
    :arrow(angle) => {
      for lane in -2..=2 { draw_arrow(pen, angle, F64(lane) * 230.0) }
    }
  }
}

const sides = 48

// A circle that's draped over the sand. It starts at the right, and goes round the back first.
fn circle(sand: Sand, center: Spot, radius: F64) -> List<Point> {
  List.filled_by(sides + 1, i => {
    angle = tau * F64(i) / F64(sides)
    camera.on_sand(sand, F64(center.x) + radius * angle.cos(), F64(center.y) + radius * angle.sin())
  })
}

// The half that's nearer to the glass, less a little at each end.
pub fn front_of_circle(sand: Sand, center: Spot, radius: F64) -> List<Point> {
  trim = 2
  circle(sand, center, radius)[sides / 2 + trim..=sides - trim]
}

fn draw_arrow(pen: Pen, angle: F64, across: F64) {
  tip = afloat(angle, 300.0, across)
  barbs = [afloat(angle, 230.0, across - 45.0), tip, afloat(angle, 230.0, across + 45.0)]
  pens.line(pen, [afloat(angle, -300.0, across), tip], "rgb(255 255 255 / 0.55)", 3.0)
  pens.line(pen, barbs, "rgb(255 255 255 / 0.55)", 3.0)
}

fn afloat(angle: F64, along: F64, across: F64) -> Point {
  (x, y) = camera.from_flow(angle, along, across)
  camera.project(x, y, 200.0)
}
