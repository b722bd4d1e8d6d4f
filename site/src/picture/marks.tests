import ./placement
import ../rules/colony { Colony }
import ../rules/samples { burrows, site }

test "the wish and the objector are marked for the chosen eel alone" {
  tank = samples.courting_in_a_brisk_current()
  tonight = forecast.of(tank)
  plain = of(tonight, burrows(tank), none)
  expect plain.has(Mark { kind: :move, site: site(1, 5), from: site(0, 5) })
  expect of(tonight, burrows(tank), 1) == plain
  expect of(tonight, burrows(tank), 0)
    == plain + [
      Mark { kind: :wish, site: site(1, 4), from: site(2, 4) },
      Mark { kind: :objector, site: site(5, 0) },
    ]
}

// The marks whose middles are under the name of some eel, or within four pixels of it.
fn hidden_by_names(tank: Colony, width: Width) -> List<Mark> {
  tonight = forecast.of(tank)
  figures = placement.figures_of(tank, tank.eels.map(_ => none), width)
  var hidden = List<Mark>()
  for chosen in 0..tank.eels.size {
    shown = of(tonight, burrows(tank), chosen)
    name = placement.lay_out(width, figures, chosen, frames_of(shown, tank.sand, width)).tags[0]
    hidden += shown.filter(
      mark => name.frame.spine().distance_to(pixel_of(mark.site, tank.sand, width)) < 12.0
    )
  }

  hidden
}

test "no eel's name hides a mark, in a new tank or a crowded one" {
  set_time_limit(120s)
  var turned = samples.overcrowded()
  turned.flow.heading = 6
  tank = each(
    samples.first_evening(),
    samples.three_pairs(),
    samples.courting_in_a_brisk_current(),
    samples.overcrowded(),
    turned,
  )

  for width in [360, 620, 928] { expect hidden_by_names(tank, width) == [] }
}
