// The plankton.
import browser
import ./camera { ease }
import ./pens { Color, Pen }
import ../rules/plankton { Speck }
import ../rules/seabed

const by_day = Color { r: 255.0, g: 179.0, b: 163.0 }
const glowing = Color { r: 110.0, g: 240.0, b: 235.0 }

// Each speck has a tail, which shows how the water is moving. `lead` is how far the water has gone
// since the last beat.
pub fn draw(pen: Pen, specks: [Speck], angle: F64, speed: F64, lead: F64, darkness: F64) {
  color = by_day.toward(glowing, darkness)
  (body, trail) = (color.css(), color.css(0.3))
  (dx, dy) = (angle.cos(), angle.sin())
  for speck in specks {
    (x, y) = camera.from_flow(angle, F64(speck.place.along) + lead, F64(speck.place.across))
    beyond = max(max(-y, y - F64(seabed.depth)), max(-x, x - F64(seabed.width)))
    if beyond > 180.0 { continue }
    height = F64(speck.place.height)
    point = camera.project(x, y, height)
    pen.global_alpha = 1.0 - ease(beyond / 180.0)
    tail = camera.project(x - 1.6 * speed * dx, y - 1.6 * speed * dy, height)
    pens.line(pen, [point, tail], trail, 3.6 * camera.scale(y))
    pens.dot(pen, point, 4.6 * camera.scale(y), body)
  }

  pen.global_alpha = 1.0
}
