// What the pointer and the keys do in the tank.
import ./fingertip
import ./game
import ./picture/camera { Point }
import ./picture/cues { Cue }
import ./picture/picking
import ./rules/current
import ./rules/hand

pub table Tool | label: Str | hint: Str? {
  visit        | "Visit"    | none
  heap         | "Heap"     | "Press and hold to heap sand. A higher eel feeds over the heads of those upstream."
  scoop        | "Scoop"    | "Press and hold to scoop sand away. A tall dune blocks both food and sight."
  aim          | "Aim"      | "Drag the way that you want the water to flow."
}

pub var tool = Tool.visit

// Where the drag that's aiming the current began.
var aim_from: Point? = none

// A drag has to be this long to have a direction.
const shortest_drag = 20.0

pub live cue: Cue? = match (@tool, game.today.visitor) {
  (:aim, _) => :arrow(game.scene.flow_angle)
  (:visit, some(near)) if near.is_calm() and game.is_trust_growing =>
    :ring(near.spot, hand.company_range)
  (:heap | :scoop, some(near)) => :ring(near.spot, 130)
  else => none
}

pub fn choose(chosen: Tool) {
  stop_using_tool()
  @tool = chosen
}

pub fn end_day() {
  withdraw()
  game.begin_night()
}

// At night there's no hand to use one with.
fn start_using_tool() {
  point = fingertip.point else return
  match @tool {
    :visit => game.select(picking.eel_at(game.colony, game.scene, point))
    :heap => game.start_digging(:heap)
    :scoop => game.start_digging(:scoop)
    :aim => @aim_from = point
  }
}

// Only Aim needs this, since digging follows the hand by itself.
fn drag_tool() {
  drag = (fingertip.point else return) - (@aim_from else return)
  if drag.length() >= shortest_drag {
    game.aim_current(current.heading_toward(drag.x, -drag.y / camera.foreshortening))
  }
}

fn stop_using_tool() {
  @aim_from = none
  game.stop_digging()
}

// The pointer that's pressed. Any other finger is ignored until it lifts.
var pressed_id: Int? = none

fn is_other_finger(event: PointerEvent) -> Bool { @pressed_id is some(id) and id != event.id }

pub fn press(event: PointerEvent) {
  if event.button != 0 or is_other_finger(event) { return }

  // Space and a button can overlap, and each press begins a stroke of its own.
  stop_using_tool()
  fingertip.move_to_pointer(event, is_held: @pressed_id is not none)
  @pressed_id = event.id
  start_using_tool()
}

pub fn move(event: PointerEvent) {
  if is_other_finger(event) or (event.touch and @pressed_id is none) { return }
  if fingertip.follow_pointer(event, is_held: @pressed_id is not none) { drag_tool() }
}

// A mouse stays in the water when its button is let go, but a finger doesn't.
pub fn lift(event: PointerEvent) {
  if is_other_finger(event) { return }
  @pressed_id = none
  stop_using_tool()
  if event.touch { withdraw() }
}

pub fn leave(event: PointerEvent) {
  if not is_other_finger(event) { withdraw() }
}

pub fn withdraw() {
  @pressed_id = none
  stop_using_tool()
  fingertip.withdraw()
}

// How far an arrow key moves the hand. It's little enough that single presses are gentle.
const key_step = 8.0

pub fn key_down(event: KeyEvent) {
  if event.ctrl or event.alt or event.meta { return }
  tip = fingertip.point else Point { x: camera.width / 2.0, y: camera.height * 0.6 }
  match event.key {
    "ArrowLeft" => step_to(tip - Point { x: key_step })
    "ArrowRight" => step_to(tip + Point { x: key_step })
    "ArrowUp" => step_to(tip - Point { y: key_step })
    "ArrowDown" => step_to(tip + Point { y: key_step })
    " " => if not event.repeat {
      stop_using_tool()
      fingertip.move_to(tip)
      start_using_tool()
    }
    "Escape" => withdraw()
    else => return
  }

  event.prevent_default()
}

pub fn key_up(event: KeyEvent) {
  if event.key == " " { stop_using_tool() }
}

// The keys can't take the hand out of the picture.
fn step_to(point: Point) {
  fingertip.move_to(Point {
    x: point.x.clamp(0.0, camera.width),
    y: point.y.clamp(0.0, camera.height),
  })

  drag_tool()
}

// A button or a key that's let go in another window is never reported.
task withdraw_on_blur {
  loop {
    await Window.wait_for(["blur"])
    withdraw()
  }
}
