// How bad a place for a tag is, in the pixels of pointer that would be as bad. The weights are a
// matter of taste, which placement.tests tries on grown colonies. No claim depends on them.
import ./camera { Point }
import ./frames { Frame, Line, to_pixels }
import ./placement { Figure, Tag }

// A place that costs less than this hides next to nothing, and is close to the burrow.
pub const open_sand = 24.0

// A little, so that of places that are otherwise alike, the one below the burrow wins.
const off_to_the_side = 2.0

// This is for each pixel of the forecast, which matters far more than one of an eel.
const hiding_a_mark = 20.0

// What leaves a doubt about whose a tag is, worst first. With no burrow showing there's nothing to
// point at, and a pointer that goes under a tag seems to end there. A pointer that crosses another,
// or passes a burrow, can still be followed with care.
const covering_a_burrow = 200.0
const hiding_a_pointer = 80.0
const crossing_a_pointer = 40.0
const passing_a_burrow = 40.0
const beside_another_eel = open_sand  // That's just enough to rule out a word there.
const crossing_a_trunk = 12.0

// A tag covers a burrow if it comes within this many pixels of the middle.
const burrow_margin = 2.0

// These are in the units of an eel's body. The first is a little more than its hole's radius.
const passing_distance = 24.0
const trunk_height = 220.0

// `gap` is between the tag and its burrow's collar, and `way` is the direction from the burrow.
pub fn of_distance(gap: F64, way: Point) -> F64 { gap + off_to_the_side * (1.0 - way.y) }

// A place where some of an eel may be, and the cost of hiding a pixel of it.
pub data Part { frame: Frame, weight: F64 }

// An eel's burrow stays put and its trunk nearly so, but its head sweeps a wide space, and is in
// any one part of that only now and then, though more often the smaller it's drawn.
pub fn parts_of(figure: Figure) -> List<Part> {
  burrow = box_on(figure, rise: 0.0, width: 92.0, height: 46.0)
  trunk = box_on(figure, rise: trunk_height / 2.0, width: 44.0, height: trunk_height)
  head = box_on(figure, rise: 190.0, width: 130.0, height: 130.0)
  [
    Part { frame: burrow, weight: 1.0 },
    Part { frame: trunk, weight: 0.8 },
    Part { frame: head, weight: 0.008 / (figure.size * figure.size) },
  ]
}

// It's measured in the units of the eel's body, and its middle is `rise` above the burrow.
fn box_on(figure: Figure, rise: F64, width: F64, height: F64) -> Frame {
  middle = figure.foot - Point { y: rise * figure.size }
  Frame.around(middle, to_pixels(width * figure.size), to_pixels(height * figure.size))
}

pub fn of_hiding_eels(frame: Frame, parts: [Part]) -> F64 {
  parts.sum(part => part.weight * F64(frame.shared_area(part.frame)))
}

pub fn of_hiding_marks(frame: Frame, marked: [Frame]) -> F64 {
  marked.sum(mark => hiding_a_mark * F64(frame.shared_area(mark)))
}

// How hard it would be to tell whose tag this is, among the eels and the tags so far.
pub fn of_doubt(frame: Frame, owner: Int, figures: [Figure], tags: [Tag]) -> F64 {
  require 0 <= owner < figures.size

  (spine, pointer) = (frame.spine(), figures[owner].pointer_from(frame))
  own = spine.distance_to(figures[owner].foot)
  radius = F64(frame.height) / 2.0
  var cost = 0.0
  for i, other in figures {
    if spine.distance_to(other.foot) < radius + burrow_margin { cost += covering_a_burrow }
    if i == owner { continue }
    if spine.distance_to(other.foot) < own + radius { cost += beside_another_eel }
    if pointer.distance_to(other.foot) < passing_distance * other.size { cost += passing_a_burrow }
    trunk = Line { from: other.foot, to: other.foot - Point { y: trunk_height * other.size } }
    if pointer.crosses(trunk) { cost += crossing_a_trunk }
  }

  for tag in tags {
    if pointer.crosses(tag.pointer) { cost += crossing_a_pointer }
    if pointer.gap_to(tag.frame.spine()) < F64(tag.frame.height) / 2.0 { cost += hiding_a_pointer }
    if tag.pointer.gap_to(spine) < radius { cost += hiding_a_pointer }
  }

  cost
}
