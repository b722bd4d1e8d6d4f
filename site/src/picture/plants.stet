// The seagrass and corals round the edge of the bed. They're only scenery.
import browser
import ./camera { Point, scatter }
import ./pens { Color, Pen }
import ./water
import ../rules/seabed { Sand }

// Each is an x and a y in the tank, and a height.
const grass = [
  (-330.0, 1120.0, 330.0),
  (2330.0, 1080.0, 380.0),
  (-290.0, 800.0, 400.0),
  (2270.0, 640.0, 330.0),
  (-200.0, 430.0, 250.0),
]

const corals = [(-190.0, 1050.0, 100.0), (2210.0, 900.0, 115.0), (2170.0, 420.0, 62.0)]

const leaf = Color { r: 34.0, g: 128.0, b: 84.0 }
const coral = Color { r: 232.0, g: 112.0, b: 118.0 }

// `lean` is how hard the current pushes to the right.
pub fn draw(pen: Pen, sand: Sand, lean: F64, seconds: F64) {
  for seed, (x, y, height) in grass {
    for blade in 0..9 {
      root = camera.on_sand(sand, x + 150.0 * (scatter(seed, blade) - 0.5), y - 8.0 * F64(blade))
      length = height * camera.scale(y) * (0.55 + 0.6 * scatter(blade, seed + 7))
      sway = 0.2 * lean + 0.16 * (seconds * 0.9 + F64(blade) * 0.8 + F64(seed)).sin()
      pen.fill_style = leaf.toward(water.haze, y / 2400.0 + 0.3 * scatter(blade, 3)).css()
      draw_blade(pen, root, length, sway)
    }
  }

  for seed, (x, y, height) in corals {
    color = coral.toward(water.haze, y / 2600.0).css()
    draw_branch(
      pen,
      camera.on_sand(sand, x, y),
      0.0,
      0.7 * height * camera.scale(y),
      seed + 1,
      color,
    )
  }
}

fn draw_blade(pen: Pen, root: Point, length: F64, sway: F64) {
  (middle_x, middle_y) = (root.x - 0.15 * sway * length, root.y - 0.6 * length)
  pen.begin_path()
  pen.move_to(root.x - 2.0, root.y)
  pen.quadratic_curve_to(middle_x - 6.0, middle_y, root.x + sway * length, root.y - length)
  pen.quadratic_curve_to(middle_x + 6.0, middle_y, root.x + 2.0, root.y)
  pen.fill()
}

// `angle` is measured from upright.
fn draw_branch(pen: Pen, from: Point, angle: F64, length: F64, seed: Int, color: Str) {
  to = from + Point { x: angle.sin(), y: -angle.cos() } * (0.7 * length)
  pens.line(pen, [from, to], color, 1.5 + length / 5.0)
  if length < 11.0 { return }
  for fork, side in [-1.0, 1.0] {
    turn = side * (0.3 + 0.35 * scatter(seed, fork))
    draw_branch(
      pen,
      to,
      0.8 * angle + turn,
      length * (0.66 + 0.16 * scatter(fork, seed)),
      2 * seed + fork,
      color,
    )
  }
}
