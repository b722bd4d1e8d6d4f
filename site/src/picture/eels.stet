// One eel and its burrow. These draw in the tank's units, with the burrow at the origin.
import browser
import math
import ./camera { Point, scatter }
import ./pens { Pen }
import ./poses { Pose }
import ../rules/eel { Species, Trust }

pub const girth = 27.0

// Half the width and height of a burrow's mouth.
pub const hole = Point { x: 19.0, y: 8.5 }

table skin(species: Species) -> Str {
  :spotted  => "#f1efe0"
  :splendid => "#f79a26"
  :freckled => "#e3dc8c"
}

pub fn draw_mound(pen: Pen) {
  pens.oval(pen, Point { x: 4.0, y: 6.0 }, 46.0, 19.0, "rgb(30 60 66 / 0.16)")
  pens.oval(pen, Point { y: 1.0 }, 36.0, 15.0, "rgb(255 244 210 / 0.38)")
}

pub fn draw_hole(pen: Pen) { pens.oval(pen, Point {}, hole.x, hole.y, "#24343a") }

// A ring round the burrow, which fills with the trust that's been won today.
pub fn draw_warmth(pen: Pen, trust: Trust) {
  if trust.today == 0 and not trust.can_grow() { return }
  full = if trust.can_grow() { F64(trust.today) / F64(eel.daily_trust) } else { 1.0 }
  gold = if trust.can_grow() { "#ffc94d" } else { "#fff6c9" }
  for (part, color, width) in [(1.0, "rgb(16 52 64 / 0.3)", 10.0), (full, gold, 7.0)] {
    pen.begin_path()
    pen.ellipse(0, 2, 50, 23, 0, math.pi / 2.0, math.pi / 2.0 + part * math.tau)
    pen.stroke_style = color
    pen.line_width = width
    pen.stroke()
  }
}

// Hides whatever of an eel is below the near lip of its burrow.
pub fn clip_to_burrow(pen: Pen) {
  pen.begin_path()
  pen.rect(-400, -500, 800, 500)
  pen.ellipse(0, 0, hole.x, hole.y, 0, 0, math.tau)
  pen.clip()
}

// `spine` starts at the head. `seed` makes one eel's markings differ from another's.
pub fn draw(pen: Pen, species: Species, seed: Int, spine: [Point], pose: Pose) {
  pens.line(pen, spine, "rgb(14 48 60 / 0.55)", girth + 4.0)
  pens.line(pen, spine, skin(species), girth)
  match species {
    :spotted => {
      draw_spots(pen, spine, seed, 5.5, 2.0)
      for distance in [58.0, 165.0] {
        if along(spine, distance) is some((point, _)) { pens.dot(pen, point, 8.5, "#1c2226") }
      }
    }
    :splendid => draw_bands(pen, spine)
    :freckled => draw_spots(pen, spine, seed, 7.5, 4.3)
  }

  pens.line(pen, spine.map(point => point + Point { x: 8.0, y: 3.0 }), "rgb(20 60 80 / 0.17)", 10.0)
  draw_head(pen, species, spine[0], pose)
}

// The point at a distance from the head, and the direction across the body there.
fn along(spine: [Point], distance: F64) -> (Point, Point)? {
  var left = distance
  for i in 1..spine.size {
    step = spine[i] - spine[i - 1]
    length = step.length()
    if left < length {
      return (spine[i - 1] + step * (left / length), Point { x: -step.y, y: step.x } / length)
    }

    left -= length
  }

  none
}

fn draw_spots(pen: Pen, spine: [Point], seed: Int, gap: F64, radius: F64) {
  pen.begin_path()
  for i in 3..80 {
    (point, across) = along(spine, F64(i) * gap) else break
    side = F64(i % 3 - 1) * 0.75 + 0.5 * (scatter(i, seed) - 0.5)
    spot = point + across * (side * (girth / 2.0 - radius))
    pen.move_to(spot.x, spot.y)
    pen.arc(spot.x, spot.y, radius, 0, math.tau)
  }

  pen.fill_style = "#2f3430"
  pen.fill()
}

fn draw_bands(pen: Pen, spine: [Point]) {
  pen.begin_path()
  for i in 1..14 {
    (point, across) = along(spine, F64(i) * 34.0 - 4.0) else break
    (from, to) = (point - across * (girth / 2.0), point + across * (girth / 2.0))
    pen.move_to(from.x, from.y)
    pen.line_to(to.x, to.y)
  }

  pen.stroke_style = "#fff6e4"
  pen.line_width = 12
  pens.stroke_with_square_ends(pen)
}

// Garden eels have huge eyes and a permanent pout.
fn draw_head(pen: Pen, species: Species, head: Point, pose: Pose) {
  turn = pose.facing
  pens.oval(pen, head + Point { x: 4.0 * turn }, 16.0 + 3.0 * turn.abs(), 15.0, skin(species))
  mouth = head + Point { x: 15.0 * turn, y: 8.0 - 2.0 * turn.abs() }
  if pose.gape > 0.2 {
    pens.oval(pen, mouth, 5.5, 6.0 * pose.gape, "#5b2b2b")
  } else {
    pout = [Point { x: -6.0, y: 2.5 }, Point {}, Point { x: 6.0, y: 2.5 }]
    pens.line(pen, pout.map(point => mouth + point), "rgb(60 40 34 / 0.8)", 2.2)
  }

  // The far eye slips behind the near one as the head turns.
  apart = 10.5 * (1.0 - turn * turn) * (if turn < 0.0 { -1.0 } else { 1.0 })
  for side in [apart, -apart] {
    draw_eye(pen, head + Point { x: 4.0 * turn + side, y: -4.0 }, turn)
  }
}

fn draw_eye(pen: Pen, center: Point, turn: F64) {
  pens.dot(pen, center, 9.6, "rgb(40 44 30 / 0.6)")
  pens.dot(pen, center, 8.4, "#ffe45e")
  pens.dot(pen, center + Point { x: 1.8 * turn }, 5.2, "#10161a")
  pens.dot(pen, center + Point { x: 1.8 * turn - 1.8, y: -2.0 }, 1.7, "white")
}
