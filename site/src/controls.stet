// What the pointer does in the tank.
import ./picture/camera { Point }
import ./tank

fn point_of(event: PointerEvent) -> Point {
  Point { x: event.x, y: event.y } * (camera.width / event.width)
}

// The pointer that's pressed. Any other finger is ignored until it lifts.
var pressed_id: Int? = none

fn is_other_finger(event: PointerEvent) -> Bool { @pressed_id is some(id) and id != event.id }

pub fn press(event: PointerEvent) {
  if event.button != 0 or is_other_finger(event) { return }
  @pressed_id = event.id
  tank.move_hand(point_of(event))
}

pub fn move(event: PointerEvent) {
  if is_other_finger(event) or (event.touch and @pressed_id is none) { return }
  tank.move_hand(point_of(event))
}

// A mouse stays in the water when its button is let go, but a finger doesn't.
pub fn lift(event: PointerEvent) {
  if is_other_finger(event) { return }
  @pressed_id = none
  if event.touch { withdraw() }
}

pub fn leave(event: PointerEvent) {
  if not is_other_finger(event) { withdraw() }
}

pub fn withdraw() {
  @pressed_id = none
  tank.withdraw_hand()
}

// A button that's let go in another window is never reported.
task withdraw_on_blur {
  loop {
    await Window.wait_for(["blur"])
    withdraw()
  }
}
