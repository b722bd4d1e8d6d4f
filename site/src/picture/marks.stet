// The marks that show the forecast. They're measured in the screen's pixels, as tags are, so that
// they can be told apart on a phone.
import browser
import ./camera { Point }
import ./frames { Frame, to_pixels }
import ./pens { Pen }
import ./zoom { Width }
import ../rules/forecast { Forecast }
import ../rules/seabed { Sand, Site }

// Each is painted over those that come before it.
pub table Kind | label: Str     | color: Literal {
  vacancy      | "Vacancy"      | "#0b6b3f"
  move         | "Will move"    | "#1544c0"
  new_eel      | "New eel"      | "#0b6b3f"
  wish         | "Refused wish" | "#c4161c"
  objector     | "Objector"     | "#c4161c"
}

// An SVG path, with the site at the origin: a ring, an arrowhead, a star, a cross and a stop sign.
pub table shape(kind: Kind) -> Literal {
  :vacancy  => "M-8.5 0 A8.5 5.6 0 0 0 8.5 0 A8.5 5.6 0 0 0 -8.5 0 Z M-5.6 0 A5.6 3 0 0 0 5.6 0 A5.6 3 0 0 0 -5.6 0 Z"
  :move     => "M3 0 L-10 -7 L-10 7 Z"
  :new_eel  => "M0 -14 L4.1 -5.7 L13.3 -4.3 L6.7 2.2 L8.2 11.3 L0 7 L-8.2 11.3 L-6.7 2.2 L-13.3 -4.3 L-4.1 -5.7 Z"
  :wish     => "M0 -3.4 L6 -9.4 L9.4 -6 L3.4 0 L9.4 6 L6 9.4 L0 3.4 L-6 9.4 L-9.4 6 L-3.4 0 L-9.4 -6 L-6 -9.4 Z"
  :objector => "M-4.4 -10.5 H4.4 L10.5 -4.4 V4.4 L4.4 10.5 H-4.4 L-10.5 4.4 V-4.4 Z M-7 -2.2 V2.2 H7 V-2.2 Z"
}

// Every mark has an edge of this color, so that it shows on sand, on water and on an eel.
pub const edge = "#ffffff"

// A move and a wish each have a line, from the eel's burrow.
pub data Mark { kind: Kind, site: Site, from: Site? = none }

pub fn of(tonight: Forecast, burrows: [Site], chosen: Int?) -> List<Mark> {
  var found = tonight.vacancies.map(site => Mark { kind: :vacancy, site })
    + tonight.moves().map(move => Mark { kind: :move, site: move.to, from: move.from })
    + tonight.new_burrows.map(site => Mark { kind: :new_eel, site })

  if chosen is some(index) and tonight.plans[index] is :refused(wish) {
    found.push(Mark { kind: :wish, site: wish.site, from: burrows[index] })
    found.push(Mark { kind: :objector, site: burrows[wish.objector] })
  }

  found
}

// The screen's pixels to a unit of a shape.
fn size_at(width: Width) -> F64 { max(F64(width) / 900.0, 0.56) }

fn pixel_of(site: Site, sand: Sand, width: Width) -> Point {
  zoom.to_screen(camera.above(sand, site.spot()), width)
}

// Boxes that cover the marks on the screen: one for each shape, and a row of them along each line.
pub fn frames_of(shown: [Mark], sand: Sand, width: Width) -> List<Frame> {
  size = size_at(width)
  (wide, narrow) = (to_pixels(26.0 * size), to_pixels(8.0 * size))
  var boxes = List<Frame>()
  for mark in shown {
    at = pixel_of(mark.site, sand, width)
    boxes.push(Frame.around(at, wide, wide))
    way = pixel_of(mark.from else continue, sand, width) - at
    steps = to_pixels(way.length()) / narrow
    for step in 1..steps {
      boxes.push(Frame.around(at + way * (F64(step) / F64(steps)), narrow, narrow))
    }
  }

  boxes
}

pub fn draw(pen: Pen, shown: [Mark], sand: Sand, width: Width) {
  size = size_at(width)
  for mark in shown {
    at = pixel_of(mark.site, sand, width)
    pen.save()
    zoom.draw_in_pixels(pen, width)
    pen.translate(at.x, at.y)
    pen.scale(size, size)
    way = (at - pixel_of(mark.from else mark.site, sand, width)) / size
    draw_mark(pen, mark.kind, way)
    pen.restore()
  }
}

// Draws a shape at the origin, and any line that leads to it. Their edges go under both.
fn draw_mark(pen: Pen, kind: Kind, way: Point) {
  path = Path2D(shape(kind))
  draw_line(pen, kind, way, edge, 6.0)
  pen.save()
  if kind == :move { pen.rotate(way.y.atan2(way.x)) }
  pen.stroke_style = edge
  pen.line_width = if kind == :objector { 4.6 } else { 2.6 }
  pen.stroke(path)
  pen.fill_style = kind.color
  pen.fill(path, :evenodd)
  pen.restore()
  draw_line(pen, kind, way, kind.color, 3.4)
}

// It stops short of the origin, so that an arrow keeps its point.
fn draw_line(pen: Pen, kind: Kind, way: Point, color: Str, thickness: F64) {
  gap = if kind == :wish { 11.0 } else { 6.0 }
  if way.length() <= gap { return }
  if kind == :wish { pen.set_line_dash([4.0, 8.0]) }
  pens.line(pen, [way * -1.0, way * (-gap / way.length())], color, thickness)
  pen.set_line_dash(List<F64>())
}
