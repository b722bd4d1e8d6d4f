// The heart that goes between mates, on a dotted line from burrow to burrow.
import browser
import ./camera { Point }
import ./pens { Pen }
import ../rules/colony { Colony }

pub fn draw(pen: Pen, tank: Colony, seconds: F64) {
  for i, one in tank.eels {
    burrow = camera.above(tank.sand, one.site.spot())
    if one.mate is some(mate) and i < mate {
      draw_bond(pen, burrow, camera.above(tank.sand, tank.eels[mate].site.spot()), seconds)
    }
  }
}

fn draw_bond(pen: Pen, a: Point, b: Point, seconds: F64) {
  pen.set_line_dash([1.0, 6.0])
  pens.line(pen, [a + (b - a) * 0.15, b + (a - b) * 0.15], "rgb(240 84 120 / 0.7)", 2.0)
  pen.set_line_dash(List<F64>())
  heart = (a + b) / 2.0 + Point { y: -4.0 + 2.0 * (seconds * 2.0).sin() }
  pen.begin_path()
  pen.move_to(heart.x, heart.y + 7.0)
  pen.bezier_curve_to(
    heart.x - 14.0,
    heart.y - 3.0,
    heart.x - 4.0,
    heart.y - 10.0,
    heart.x,
    heart.y - 3.0,
  )
  pen.bezier_curve_to(
    heart.x + 4.0,
    heart.y - 10.0,
    heart.x + 14.0,
    heart.y - 3.0,
    heart.x,
    heart.y + 7.0,
  )
  pen.fill_style = "#f05478"
  pen.fill()
}
