// What the player's hands are doing. Held keys push the cart, and so does a held pointer.
import vectors { vec2 }
import ./floor { Vector }
import ./screen

// The push eases off as the cart gets this close to the pointer.
const easing_distance = 900.0

pub data Grip { pointer_id: Int, place: Vector }

var held_keys = Set<Text>()
pub var grip: Grip? = none

// These are the keys' places, so W, A, S and D stay together on any keyboard.
table key_direction(code: Str) -> Vector? {
  "ArrowUp" or "KeyW"    => vec2(0.0, -1.0)
  "ArrowDown" or "KeyS"  => vec2(0.0, 1.0)
  "ArrowLeft" or "KeyA"  => vec2(-1.0, 0.0)
  "ArrowRight" or "KeyD" => vec2(1.0, 0.0)
  else                   => none
}

pub fn push_on(cart: Vector) -> Vector {
  if @held_keys.is_empty() and @grip is some(grip) { return (grip.place - cart) / easing_distance }
  var push = vec2(0.0, 0.0)
  for code in @held_keys { push += (key_direction(code) else continue) }
  screen.to_room(push)
}

pub fn is_steering(event: KeyEvent) -> Bool {
  key_direction(event.code) is not none and not (event.ctrl or event.meta or event.alt)
}

pub fn hold_key(event: KeyEvent) { @held_keys.add(event.code) }

pub fn release_key(event: KeyEvent) {
  // A Mac doesn't report the keys that are let go while Command is down.
  if event.key == "Meta" { @held_keys = Set<Text>() }
  @held_keys.swap_remove(event.code)
}

pub fn hold_pointer(pointer_id: Int, place: Vector) { @grip = Grip { pointer_id, place } }

pub fn move_pointer(pointer_id: Int, place: Vector) {
  if @grip?.pointer_id == pointer_id { hold_pointer(pointer_id, place) }
}

pub fn release_pointer(pointer_id: Int) {
  if @grip?.pointer_id == pointer_id { @grip = none }
}

pub fn release_all() {
  @held_keys = Set<Text>()
  @grip = none
}
