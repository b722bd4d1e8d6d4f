// The last resort for a tag. No colony that's been tried needs one, but they show that there's
// always room.
import ./frames { Frame }
import ./placement { is_in_picture }
import ./zoom { Width, is_narrow }
import ../rules/colony { capacity }

// This corner of open water is kept clear of complaints, and will hold any name.
pub const name_corner = Frame { x: 2, y: 2, width: 92, height: 16 }

// The side of the largest tag that has just a sign.
fn largest_sign(width: Width) -> Int {
  if is_narrow(width) { 14 } else { 19 }
}

// No complaint's tag is larger than this.
pub spec fn is_small(frame: Frame, width: Width) -> Bool {
  if is_narrow(width) {
    frame.width <= 14 and frame.height <= 14
  } else {
    frame.width <= 90 and frame.height <= 19
  }
}

// There's a berth for each eel, and they're so far apart that no tag can touch two.
fn berth(width: Width, side: Int, number: Int) -> Frame {
  require 0 <= number < capacity and 0 <= side <= 19

  if is_narrow(width) {
    Frame { x: 2 + number % 9 * 32, y: 20 + number / 9 * 32, width: side, height: side }
  } else {
    Frame { x: 2 + number % 4 * 112, y: 20 + number / 4 * 40, width: side, height: side }
  }
}

// A place for a sign that touches none of the tags so far.
pub fn first_free(width: Width, side: Int, taken: [Frame]) -> Frame {
  require 0 <= side <= largest_sign(width) and taken.size < capacity
  proved require every frame in taken { is_small(frame, width) }
  claim never panics
  claim result.width == side and result.height == side
  claim is_in_picture(result, width) and result.is_apart_from(name_corner)
  claim every frame in taken { frame.is_apart_from(result) }

  for number in 0..capacity {
    invariant every tried in 0..number { blocker(width, side, taken, tried) >= 0 }

    spare = berth(width, side, number)
    if taken.all(frame => frame.is_apart_from(spare)) { return spare }
  }

  proof one_berth_is_free(width, side, taken)
  panic("there are more berths than tags")
}

// The first tag that touches a berth, or -1.
spec fn blocker(width: Width, side: Int, taken: [Frame], number: Int) -> Int {
  if not (0 <= number < capacity and 0 <= side <= 19) { return -1 }
  taken.find_where(frame => not frame.is_apart_from(berth(width, side, number))) else -1
}

proof fn no_tag_touches_two(width: Width, side: Int, frame: Frame, a: Int, b: Int) {
  require 0 <= side <= largest_sign(width) and is_small(frame, width)
  require 0 <= a < capacity and 0 <= b < capacity and a != b

  claim frame.is_apart_from(berth(width, side, a)) or frame.is_apart_from(berth(width, side, b))
}

// If every berth were blocked, each would have its own blocker, and there are too few tags for
// that.
proof fn one_berth_is_free(width: Width, side: Int, taken: [Frame]) {
  require 0 <= side <= largest_sign(width) and taken.size < capacity
  require every frame in taken { is_small(frame, width) }

  claim not every number in 0..capacity { blocker(width, side, taken, number) >= 0 }

  if every number in 0..capacity { blocker(width, side, taken, number) >= 0 } {
    prove every a in 0..capacity {
      every b in 0..capacity {
        if a != b {
          blocker(width, side, taken, a) != blocker(width, side, taken, b)
        }
      }
    } by {
      no_tag_touches_two(width, side, taken[blocker(width, side, taken, a)], a, b)
    }

    pigeonhole_in_range(
      range_list(0, capacity),
      number => blocker(width, side, taken, number),
      0,
      taken.size,
    )
  }
}
