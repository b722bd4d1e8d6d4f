// Words and signs that float by the eels.
import browser
import ./camera { Point }
import ./guides
import ./pens { Pen }
import ./placement
import ../rules/colony { Colony }
import ../rules/needs { Need, Outlook }

// Each unhappy eel's complaint goes under its burrow, and a heart goes between mates.
pub fn draw_moods(pen: Pen, tank: Colony, outlooks: [Outlook], seconds: F64) {
  for i, one in tank.eels {
    burrow = camera.above(tank.sand, one.site.spot())
    if one.mate is some(mate) and i < mate {
      draw_bond(pen, burrow, camera.above(tank.sand, tank.eels[mate].site.spot()), seconds)
    }
  }

  complaints = outlooks.map(outlook => outlook.complaint())
  draw_tags(pen, tank, complaints, none, "rgb(122 44 26 / 0.85)", "#ffe9dc")
}

pub fn draw_name(pen: Pen, tank: Colony, index: Int) {
  spot = tank.eels[index].site.spot()
  pens.line(pen, guides.circle(tank.sand, spot, 62.0)[26..47], "#fffbe8", 2.5)
  draw_tags(pen, tank, tank.eels.map(_ => none), index, "#fffbe8", "#06202e")
}

fn draw_tags(pen: Pen, tank: Colony, complaints: [Need?], chosen: Int?, paper: Str, ink: Str) {
  width = pen.canvas.client_width.clamp(placement.narrowest, placement.widest)
  sheet = placement.lay_out(width, placement.figures_of(tank, complaints, width), chosen)
  for tag in sheet.tags {
    frame = tag.frame
    center = Point { x: F64(2 * frame.x + frame.width), y: F64(2 * frame.y + frame.height) } / 2.0
    draw_tag(pen, center * (camera.width / F64(width)), tag.text else "", paper, ink)
  }
}

fn draw_tag(pen: Pen, center: Point, text: Str, paper: Str, ink: Str) {
  pen.font = "600 12px system-ui, sans-serif"
  half = pen.measure_text(text).width / 2.0 - 2.0
  pens.line(pen, [center - Point { x: half }, center + Point { x: half }], paper, 16.0)
  pen.text_align = :center
  pen.text_baseline = :middle
  pen.fill_style = ink
  pen.fill_text(text, center.x, center.y)
}

fn draw_bond(pen: Pen, a: Point, b: Point, seconds: F64) {
  pen.set_line_dash([1.0, 6.0])
  pens.line(pen, [a + (b - a) * 0.15, b + (a - b) * 0.15], "rgb(240 84 120 / 0.7)", 2.0)
  pen.set_line_dash(List<F64>())
  heart = (a + b) / 2.0 + Point { y: -4.0 + 2.0 * (seconds * 2.0).sin() }
  pen.begin_path()
  pen.move_to(heart.x, heart.y + 7.0)
  pen.bezier_curve_to(
    heart.x - 14.0,
    heart.y - 3.0,
    heart.x - 4.0,
    heart.y - 10.0,
    heart.x,
    heart.y - 3.0,
  )
  pen.bezier_curve_to(
    heart.x + 4.0,
    heart.y - 10.0,
    heart.x + 14.0,
    heart.y - 3.0,
    heart.x,
    heart.y + 7.0,
  )
  pen.fill_style = "#f05478"
  pen.fill()
}
