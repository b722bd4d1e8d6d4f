// Words and signs that float by the eels.
import browser
import ./camera { Point }
import ./cues
import ./pens { Pen }
import ./placement { Sheet, Tag, collar }
import ./signs
import ./zoom
import ../rules/colony { Colony }
import ../rules/needs { Need }

const cream = "#fffbe8"

// Pointers go under all of the tags, so that none runs across a word.
pub fn draw(pen: Pen, sheet: Sheet, opacity: F64) {
  pen.save()
  zoom.draw_in_pixels(pen, sheet.width)
  pen.global_alpha = opacity
  pen.font = "600 {placement.font_size}px system-ui, sans-serif"
  pen.text_align = :center
  pen.text_baseline = :alphabetic
  for tag in sheet.tags { draw_pointer(pen, tag) }
  for tag in sheet.tags { draw_tag(pen, tag) }
  pen.restore()
}

// A tag's paper and ink.
fn colors(tag: Tag) -> (Literal, Literal) {
  match tag.topic {
    :complaint(need) => (signs.color(need), signs.ink)
    :name => (cream, "#06202e")
  }
}

fn draw_pointer(pen: Pen, tag: Tag) {
  (paper, _) = colors(tag)
  thickness = F64(tag.frame.height) / 8.0
  pens.line(pen, [tag.pointer.from, tag.pointer.to], paper, thickness)
  pens.dot(pen, tag.pointer.to, 0.8 * thickness, paper)
}

fn draw_tag(pen: Pen, tag: Tag) {
  (frame, (paper, ink)) = (tag.frame, colors(tag))
  pen.begin_path()
  pen.round_rect(frame.x, frame.y, frame.width, frame.height, F64(frame.height) / 2.0)
  pen.fill_style = paper
  pen.fill()
  pen.fill_style = ink
  spine = frame.spine()
  var left = F64(frame.x + 4)
  if tag.topic is :complaint(need) {
    draw_sign(pen, need, spine.from, F64(frame.height))
    left = F64(frame.x + frame.height + 1)
  }

  text = tag.text else return
  right = F64(frame.x + frame.width - 4)
  pen.fill_text(text, (left + right) / 2.0, spine.from.y + 4.5, right - left)
}

fn draw_sign(pen: Pen, need: Need, center: Point, width: F64) {
  pen.save()
  pen.translate(center.x, center.y)
  pen.scale(width / 20.0, width / 20.0)
  pen.fill(Path2D(signs.shape(need)), :evenodd)
  pen.restore()
}

// An unhappy eel wears its tag's color, round its burrow and its body. This draws in the units of
// its body, with the burrow at the origin.
pub fn draw_collar(pen: Pen, need: Need, spine: [Point]) {
  pens.oval(pen, Point {}, collar.x, collar.y, signs.color(need))
  pens.line(pen, spine.filter(point => point.y < -8.0), signs.color(need), 38.0)
}

// This is painted over the eels, so it's only the front of a ring. The back would cross the body.
pub fn draw_chosen_ring(pen: Pen, tank: Colony, index: Int) {
  pens.line(pen, cues.front_of_circle(tank.sand, tank.eels[index].site.spot(), 62.0), cream, 2.5)
}
