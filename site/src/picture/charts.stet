// The maps that can be laid over the sand.
import browser
import ./camera
import ./flashes
import ./hearts
import ./pens { Pen }
import ../rules/colony { Colony }
import ../rules/needs { Need, Outlook, Percent }
import ../rules/seabed { Site }

pub type Chart = moods(List<Outlook>) | food(List<(Site, Percent)>) | sight(List<(Int, Int)>)

pub fn Chart.draw(self, pen: Pen, tank: Colony, seconds: F64) {
  match self {
    :moods(_) => hearts.draw(pen, tank, seconds)
    :food(sites) => {
      for (site, food) in sites { draw_food(pen, tank, site, food) }
    }
    :sight(lines) => {
      for (a, b) in lines { draw_sight_line(pen, tank, a, b) }
    }
  }
}

pub fn Chart.complaint_of(self, index: Int) -> Need? {
  if self is :moods(outlooks) { outlooks[index].complaint() } else { none }
}

// Size says the same as color, for those who can't tell red from green.
fn draw_food(pen: Pen, tank: Colony, site: Site, food: Percent) {
  radius = camera.scale(F64(site.spot().y)) * (if food == 100 { 27.0 } else { 13.0 })
  color = if food == 100 { "rgb(24 168 104 / 0.7)" } else { "rgb(214 58 40 / 0.9)" }
  pens.oval(pen, camera.above(tank.sand, site.spot()), radius, radius * 0.6, color)
}

fn draw_sight_line(pen: Pen, tank: Colony, a: Int, b: Int) {
  ends = [flashes.eyes(tank, a), flashes.eyes(tank, b)]
  pens.line(pen, ends, "rgb(20 70 190 / 0.6)", 2.0)
}
