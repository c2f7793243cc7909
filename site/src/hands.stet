// The pointer and the keyboard.
import shading { vec2 }
import ./controls { Sign, Steering }
import ./rules/floor { Point }
import ./session

const right_button = 2

type Arrow = left | right | up | down

// While this is true, the next press throws a sock.
pub var is_aiming = false
var pointer: Point? = none
var held: List<Arrow> = []

// Only the pointer that pressed last drags, so a thumb that's still down can't steer a dash.
var dragging_id: Int? = none

fn under(event: PointerEvent) -> Point {
  session.camera.point_under(
    vec2(F32(event.x / max(event.width, 1.0)), F32(event.y / max(event.height, 1.0)))
  )
}

pub fn press(event: PointerEvent) {
  if replace(edit @is_aiming, false) or event.button == right_button {
    session.send(:throw(under(event)))
  } else {
    @dragging_id = event.id
    session.send(:press(under(event)))
  }
}

pub fn toggle_aiming() { @is_aiming = not @is_aiming }

// Someone who has no pointer throws toward the middle of the room.
pub fn throw_now() {
  @is_aiming = false
  session.send(:throw(@pointer else Point { x: floor.carpet_length / 2, y: floor.breadth / 2 }))
}

pub fn move(event: PointerEvent) {
  @pointer = under(event)
  if @dragging_id == event.id { session.send(:drag(under(event))) }
}

pub fn release(event: PointerEvent) {
  if @dragging_id == event.id { @dragging_id = none }
}

table arrow_for(code: Str) -> Arrow? {
  "ArrowLeft" or "KeyA"  => :left
  "ArrowRight" or "KeyD" => :right
  "ArrowUp" or "KeyW"    => :up
  "ArrowDown" or "KeyS"  => :down
  else                   => none
}

pub fn hear_arrow(event: KeyEvent, is_down: Bool) {
  arrow = arrow_for(event.code) else return
  if is_down and (event.repeat or event.ctrl or event.meta or event.alt) { return }
  if not is_down and not @held.has(arrow) { return }

  @held.retain(other => other != arrow)
  if is_down { @held.push(arrow) }
  steer(leaps: event.shift)
}

// Arrows that are still held from dangling a foot mustn't steer the dash into the heap.
pub fn dash() {
  @held.clear()
  session.send(:dash)
}

fn steer(leaps: Bool) {
  (across, down) = if session.camera.is_turned() {
    (sign(:down, :up), sign(:left, :right))
  } else {
    (sign(:left, :right), sign(:up, :down))
  }

  session.send(:steer(Steering { across, down, leaps }))
}

fn sign(less: Arrow, more: Arrow) -> Sign {
  if @held.has(less) == @held.has(more) { 0 } else if @held.has(more) { 1 } else { -1 }
}

// A key that's let go in another window is never reported.
task release_keys {
  loop {
    await Window.wait_for(["blur"])
    if @held.is_empty() { continue }
    @held.clear()
    steer(leaps: false)
  }
}
