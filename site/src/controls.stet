// What the pointer and the keys do in the tank.
import ./game
import ./picture/camera { Point }
import ./picture/cues { Cue }
import ./picture/picking
import ./rules/current
import ./rules/hand

pub table Tool | label: Str | hint: Str? {
  visit        | "Visit"    | none
  heap         | "Heap"     | "Press and hold to heap sand. A higher eel feeds over the heads of those upstream."
  scoop        | "Scoop"    | "Press and hold to scoop sand away. A tall dune blocks both food and sight."
  aim          | "Aim"      | "Drag the way that you want the water to flow."
}

pub var tool = Tool.visit

// Where the drag that's aiming the current began.
var aim_from: Point? = none

// A drag has to be this long to have a direction.
const shortest_drag = 20.0

pub live cue: Cue? = match (@tool, game.today.visitor) {
  (:aim, _) => :arrow(game.scene.flow_angle)
  (:visit, some(near)) if near.is_calm() and game.is_trust_growing =>
    :ring(near.spot, hand.company_range)
  (:heap | :scoop, some(near)) => :ring(near.spot, 130)
  else => none
}

pub fn choose(chosen: Tool) {
  stop_using_tool()
  @tool = chosen
}

pub fn end_day() {
  withdraw()
  game.begin_night()
}

fn press_at(point: Point) {
  if not game.is_day { return }

  // Space and a button can overlap, and each press begins a stroke of its own.
  stop_using_tool()
  move_to(point)
  match @tool {
    :visit => game.select(picking.eel_at(game.colony, game.scene, point))
    :heap => game.start_digging(:heap)
    :scoop => game.start_digging(:scoop)
    :aim => @aim_from = point
  }
}

fn stop_using_tool() {
  @aim_from = none
  game.stop_digging()
}

fn move_to(point: Point) {
  game.move_hand(point)
  drag = point - (@aim_from else return)
  if drag.length() >= shortest_drag {
    game.aim_current(current.heading_toward(drag.x, -drag.y / camera.foreshortening))
  }
}

// The pointer that's pressed. Any other finger is ignored until it lifts.
var pressed_id: Int? = none

fn is_other_finger(event: PointerEvent) -> Bool { @pressed_id is some(id) and id != event.id }

// Where the pointer was at its last event.
data Reading { in_window: Point, in_picture: Point }
var last_reading: Reading? = none

fn in_window(event: PointerEvent) -> Point { Point { x: event.client_x, y: event.client_y } }

// Gives the pointer's point of the picture. If the page has shifted under it, as by scrolling, one
// that's pressed goes on from where it was. Any other has to point at what's now under it, so the
// hand is put there without stirring the water.
fn track(event: PointerEvent) -> Point {
  scale = camera.width / event.width
  var point = Point { x: event.x, y: event.y } * scale
  if @last_reading is some(last) {
    unshifted = last.in_picture + (in_window(event) - last.in_window) * scale
    if @pressed_id is none { game.shift_fingertip(point - unshifted) } else { point = unshifted }
  }

  @last_reading = Reading { in_window: in_window(event), in_picture: point }
  point
}

pub fn press(event: PointerEvent) {
  if event.button != 0 or is_other_finger(event) { return }
  point = track(event)
  @pressed_id = event.id
  press_at(point)
}

// A finger that's resting still wobbles by up to this many of the screen's pixels.
const tremor = 8.0

pub fn move(event: PointerEvent) {
  if is_other_finger(event) or (event.touch and @pressed_id is none) { return }
  if in_window(event) == @last_reading?.in_window { return }  // Only the page has moved.
  point = track(event)
  if event.touch and game.scene.fingertip is some(tip) {
    // The hand trails the finger, so a wobble doesn't move it and a slow drift doesn't jerk it.
    way = point - tip
    slack = tremor * camera.width / event.width
    if way.length() > slack { move_to(tip + way * (1.0 - slack / way.length())) }
  } else {
    move_to(point)
  }
}

// A mouse stays in the water when its button is let go, but a finger doesn't.
pub fn lift(event: PointerEvent) {
  if is_other_finger(event) { return }
  @pressed_id = none
  stop_using_tool()
  if event.touch { withdraw() }
}

pub fn leave(event: PointerEvent) {
  if not is_other_finger(event) { withdraw() }
}

pub fn withdraw() {
  @last_reading = none
  @pressed_id = none
  stop_using_tool()
  game.withdraw_hand()
}

// How far an arrow key moves the hand. It's little enough that single presses are gentle.
const key_step = 8.0

pub fn key_down(event: KeyEvent) {
  if event.ctrl or event.alt or event.meta { return }
  tip = game.scene.fingertip else Point { x: camera.width / 2.0, y: camera.height * 0.6 }
  match event.key {
    "ArrowLeft" => move_to(within_picture(tip - Point { x: key_step }))
    "ArrowRight" => move_to(within_picture(tip + Point { x: key_step }))
    "ArrowUp" => move_to(within_picture(tip - Point { y: key_step }))
    "ArrowDown" => move_to(within_picture(tip + Point { y: key_step }))
    " " => if not event.repeat { press_at(tip) }
    "Escape" => withdraw()
    else => return
  }

  event.prevent_default()
}

pub fn key_up(event: KeyEvent) {
  if event.key == " " { stop_using_tool() }
}

fn within_picture(point: Point) -> Point {
  Point { x: point.x.clamp(0.0, camera.width), y: point.y.clamp(0.0, camera.height) }
}

// A button or a key that's let go in another window is never reported.
task withdraw_on_blur {
  loop {
    await Window.wait_for(["blur"])
    withdraw()
  }
}
