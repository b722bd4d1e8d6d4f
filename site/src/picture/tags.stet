// Words and signs that float by the eels.
import browser
import ./camera { Point }
import ./guides
import ./pens { Pen }
import ../rules/colony { Colony }
import ../rules/needs { Outlook }

// Each unhappy eel's complaint goes under its burrow, and a heart goes between mates.
pub fn draw_moods(pen: Pen, tank: Colony, outlooks: [Outlook], seconds: F64) {
  for i, one in tank.eels {
    burrow = camera.above(tank.sand, one.site.spot())
    if one.mate is some(mate) and i < mate {
      draw_bond(pen, burrow, camera.above(tank.sand, tank.eels[mate].site.spot()), seconds)
    }
  }

  for i, one in tank.eels {
    need = outlooks[i].complaint() else continue
    burrow = camera.above(tank.sand, one.site.spot())
    under = burrow + Point { x: sidestep(tank, burrow), y: 20.0 + 17.0 * F64(stagger(tank, i)) }
    draw_tag(pen, under, need.lack.lower_ascii(), "rgb(122 44 26 / 0.85)", "#ffe9dc")
  }
}

// How far a tag shifts sideways, to get out from behind an eel that stands in front of it.
fn sidestep(tank: Colony, burrow: Point) -> F64 {
  offsets = tank.eels.map(other => camera.above(tank.sand, other.site.spot()) - burrow)
  blocker = offsets.filter(it => 15.0 < it.y < 160.0).min_by(it => it.x.abs()) else return 0.0
  -blocker.x.sign() * (56.0 - blocker.x.abs()).clamp(0.0, 26.0)
}

// The tags of eels that are side by side would overlap, so every other one is set lower.
fn stagger(tank: Colony, index: Int) -> Int {
  site = tank.eels[index].site
  is_flanked = tank.eels.any(other => other.site.row == site.row and other.site.is_beside(site))
  if is_flanked { site.column % 2 } else { 0 }
}

pub fn draw_name(pen: Pen, tank: Colony, index: Int, name: Str) {
  spot = tank.eels[index].site.spot()
  pens.line(pen, guides.circle(tank.sand, spot, 62.0)[26..47], "#fffbe8", 2.5)
  burrow = camera.above(tank.sand, spot)
  side = if burrow.x > 0.8 * camera.width { -1.0 } else { 1.0 }
  beside = burrow + Point { x: side * (32.0 + 3.5 * F64(name.size)) }
  draw_tag(pen, beside, name, "#fffbe8", "#06202e")
}

fn draw_tag(pen: Pen, center: Point, text: Str, paper: Str, ink: Str) {
  pen.font = "600 12px system-ui, sans-serif"
  half = pen.measure_text(text).width / 2.0 - 2.0
  pens.line(pen, [center - Point { x: half }, center + Point { x: half }], paper, 16.0)
  pen.text_align = :center
  pen.text_baseline = :middle
  pen.fill_style = ink
  pen.fill_text(text, center.x, center.y)
}

fn draw_bond(pen: Pen, a: Point, b: Point, seconds: F64) {
  pen.set_line_dash([1.0, 6.0])
  pens.line(pen, [a + (b - a) * 0.15, b + (a - b) * 0.15], "rgb(240 84 120 / 0.7)", 2.0)
  pen.set_line_dash(List<F64>())
  heart = (a + b) / 2.0 + Point { y: -4.0 + 2.0 * (seconds * 2.0).sin() }
  pen.begin_path()
  pen.move_to(heart.x, heart.y + 7.0)
  pen.bezier_curve_to(
    heart.x - 14.0,
    heart.y - 3.0,
    heart.x - 4.0,
    heart.y - 10.0,
    heart.x,
    heart.y - 3.0,
  )
  pen.bezier_curve_to(
    heart.x + 4.0,
    heart.y - 10.0,
    heart.x + 14.0,
    heart.y - 3.0,
    heart.x,
    heart.y + 7.0,
  )
  pen.fill_style = "#f05478"
  pen.fill()
}
