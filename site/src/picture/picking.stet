// Which eel a press means.
import ./camera { Point }
import ./scene { Scene }
import ../rules/colony { Colony }

// The eel whose burrow or body is nearest to a point, if any is close.
pub fn eel_at(tank: Colony, _scene: Scene, point: Point) -> Int? {
  gaps = tank.eels.map(one => {
    burrow = camera.above(tank.sand, one.site.spot())
    (Point { x: burrow.x, y: point.y.clamp(burrow.y - 100.0, burrow.y) } - point).length()
      + 0.1 * (burrow - point).length()
  })

  nearest = try gaps.min()
  if nearest < 45.0 { gaps.find(nearest) } else { none }
}
