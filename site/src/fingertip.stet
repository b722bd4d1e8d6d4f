// Where the hand is in the picture. The rules are told the spot that it's over and how far it has
// moved, which is what stirs the water and frightens the eels.
import ./game
import ./picture/camera { Point }
import ./rules/hand { Hand }

var last_point = Point {}

// It's none while the hand is out of the water, as it is in a game that has just begun afresh.
pub live point: Point? = if game.today.visitor is none { none } else { @last_point }

// The stir comes from how far the hand is seen to move, so waving it in open water counts too.
// `slip` is the part of the way that was the page's doing, and stirs nothing.
pub fn move_to(to: Point, slip: Point = Point {}) {
  if not game.is_day { return }
  spot = game.spot_at(to)
  var moved = Hand { spot }
  if game.today.visitor is some(near) {
    way = to - (@last_point + slip)
    moved = near
    moved.move_to(spot, (way.length() / camera.scale(0.0)).round().to_int_clamped(0, 400))
  }

  game.set_hand(moved)
  @last_point = to
}

pub fn withdraw() {
  @last_reading = none
  game.set_hand(none)
}

// Where a mouse or a finger was at one of its events.
data Reading { in_window: Point, in_picture: Point, slip: Point = Point {} }
var last_reading: Reading? = none

// If the page has shifted under the pointer, as by scrolling, one that's held goes on from where it
// was. Any other has to point at what's now under it, and the difference is its slip.
fn reading_of(event: PointerEvent, is_held: Bool) -> Reading {
  scale = camera.width / event.width
  in_window = Point { x: event.client_x, y: event.client_y }
  beneath = Point { x: event.x, y: event.y } * scale
  last = @last_reading else return Reading { in_window, in_picture: beneath }
  unshifted = last.in_picture + (in_window - last.in_window) * scale
  if is_held { return Reading { in_window, in_picture: unshifted } }
  Reading { in_window, in_picture: beneath, slip: beneath - unshifted }
}

// Moves the hand right to the pointer.
pub fn move_to_pointer(event: PointerEvent, is_held: Bool) {
  reading = reading_of(event, is_held)
  @last_reading = reading
  move_to(reading.in_picture, reading.slip)
}

// A finger that's resting still wobbles by up to this many of the screen's pixels.
pub const tremor = 8.0

// Moves the hand after a pointer that may have moved. Returns false if there was no need to.
pub fn follow_pointer(event: PointerEvent, is_held: Bool) -> Bool {
  reading = reading_of(event, is_held)
  if reading.in_window == @last_reading?.in_window { return false }  // Only the page has moved.
  @last_reading = reading
  var to = reading.in_picture
  if event.touch and @point is some(tip) {
    // The hand trails a finger, so a wobble doesn't move it and a slow drift doesn't jerk it.
    way = to - tip
    slack = tremor * camera.width / event.width
    if way.length() <= slack { return false }
    to = tip + way * (1.0 - slack / way.length())
  }

  move_to(to, reading.slip)
  true
}
