// Brief flashes for what has just happened.
import browser
import math { tau }
import ./camera { Point }
import ./pens { Pen }
import ../rules/colony { Colony }
import ../rules/sight
import ../rules/visit { Beat }

pub type Cause = gulp(at: Point) | warning(from: Point, to: Point)

// `age` runs from 0 to 1, in about a second.
pub data Flash { cause: Cause, age: F64 = 0.0 }

pub fn of_beat(beat: Beat, tank: Colony) -> List<Flash> {
  // There's a line for each warning, from the one eel's eyes to the other's, and no other line.
  claim result.size == beat.catches.size + beat.warnings.size
  claim every flash in result[..beat.catches.size] { flash.cause is :gulp(_) }
  claim every i, warning in beat.warnings {
    result[beat.catches.size + i].cause is :warning(from, to)
      and identical(from, eyes(tank, warning.from))
      and identical(to, eyes(tank, warning.to))
  }

  gulps = beat.catches.map(caught => {
    place = caught.speck.place
    (x, y) = camera.from_flow(tank.flow.angle(), F64(place.along), F64(place.across))
    Flash { cause: :gulp(camera.project(x, y, F64(place.height))) }
  })

  gulps + beat.warnings.map(it => Flash { cause: :warning(eyes(tank, it.from), eyes(tank, it.to)) })
}

// Where an eel's lines of sight begin.
pub fn eyes(tank: Colony, index: Int) -> Point {
  camera.above(tank.sand, tank.eels[index].site.spot(), lift: F64(sight.eye_height))
}

pub fn Flash.draw(self, pen: Pen) {
  match @cause {
    :gulp(at) => {
      pen.begin_path()
      pen.arc(at.x, at.y, 4.0 + 22.0 * @age, 0, tau)
      pen.stroke_style = "rgb(255 214 200 / {max(0.0, 0.8 - 2.0 * @age)})"
      pen.line_width = 1.5
      pen.stroke()
    }
    :warning(from, to) => {
      color = "rgb(255 96 70 / {0.9 * (1.0 - @age)})"
      pens.line(pen, [from, to], color, 2.5)
      pens.dot(pen, to, 5.0, color)
    }
  }
}
