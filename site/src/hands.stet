// Passes the browser's events on to the session, as gestures.
import browser
import shading { Vec2, vec2 }
import widgets/shortcuts
import ./focus
import ./gestures { Pointer }
import ./keys
import ./session

const right_button = 2

fn spot_in(x: F64, y: F64, width: F64, height: F64) -> Vec2 {
  vec2(F32(x / max(width, 1.0)), F32(y / max(height, 1.0)))
}

fn pointer_of(event: PointerEvent) -> Pointer {
  Pointer { id: event.id, spot: spot_in(event.x, event.y, event.width, event.height) }
}

fn canvas() -> Element { document.element("#room") }

pub fn press(event: PointerEvent) {
  if event.button != right_button { begin_press(pointer_of(event)) }
}

// The canvas holds the pointer only for a press, so buttons can be clicked while the right is down.
fn begin_press(pointer: Pointer) {
  canvas().set_pointer_capture(pointer.id)
  session.hear(:press(pointer))
}

fn end_press(pointer: Pointer) {
  if canvas().has_pointer_capture(pointer.id) { canvas().release_pointer_capture(pointer.id) }
  session.hear(:release(pointer))
}

// This is for `mousedown`, since a browser sends no `pointerdown` while another button is held.
pub fn press_button(event: PointerEvent) {
  if event.button == right_button { session.hear(:right_click(pointer_of(event))) }
}

// A browser numbers a button one way when it changes, and another way among those that are held.
table held_bit(button: Int) -> Int {
  0    => 1
  1    => 4
  2    => 2
  3    => 8
  4    => 16
  else => 0
}

// While one of a mouse's buttons is held, the others go down and come up in moves.
fn move(event: browser.PointerEvent) {
  room = canvas().get_bounding_client_rect()
  spot = spot_in(event.client_x - room.left, event.client_y - room.top, room.width, room.height)
  pointer = Pointer { id: event.pointer_id, spot }
  pressing = event.buttons & ~held_bit(right_button)
  if pressing == 0 { end_press(pointer) }

  // A finger that's on a dialog or a button isn't pointing at the room.
  if event.pointer_type != "touch" { session.hear(:hover(spot)) }

  if not canvas().is_same_node(event.target?.as<Node>()) { return }
  has_pressed = (pressing & held_bit(event.button)) != 0
  if has_pressed { begin_press(pointer) } else { session.hear(:move(pointer)) }
}

pub fn release(event: PointerEvent) { end_press(pointer_of(event)) }

var listener = shortcuts.Listener()

pub fn press_key(event: KeyEvent) {
  if focus.would_press_button(event.key) { return }
  hear_key(event, is_down: true)
  if session.is_paused { return }

  action = keys.action_for(edit @listener, event) else return
  focus.give_to_room()
  session.perform(action)
}

pub fn release_key(event: KeyEvent) { hear_key(event, is_down: false) }

fn hear_key(event: KeyEvent, is_down: Bool) {
  if keys.gesture_for(event, is_down) is some(gesture) { session.hear(gesture) }
}

// A handler on the canvas would hear no move that's over a dialog or a button, and would have Stet
// hold the pointer there for as long as any of the mouse's buttons was down.
task follow_pointers {
  document.on_pointermove(event => move(event), capture: true)
  await until false
}

// A key that's let go in another window is never reported.
task release_keys {
  loop {
    await Window.wait_for(["blur"])
    session.hear(:leave_window)
  }
}
