// Passes the browser's events on to the session, as gestures.
import browser
import shading { Vec2, vec2 }
import ./gestures { Pointer }
import ./keys
import ./session

const right_button = 2

fn spot_in(x: F64, y: F64, width: F64, height: F64) -> Vec2 {
  vec2(F32(x / max(width, 1.0)), F32(y / max(height, 1.0)))
}

fn pointer_of(event: PointerEvent) -> Pointer {
  Pointer { id: event.id, spot: spot_in(event.x, event.y, event.width, event.height) }
}

pub fn press(event: PointerEvent) {
  if event.button != right_button { session.hear(:press(pointer_of(event))) }
}

// This is for `mousedown`, since a browser sends no `pointerdown` while another button is held.
pub fn press_button(event: PointerEvent) {
  if event.button == right_button { session.hear(:right_click(pointer_of(event))) }
}

pub fn move(event: PointerEvent) { session.hear(:move(pointer_of(event))) }

pub fn release(event: PointerEvent) { session.hear(:release(pointer_of(event))) }

pub fn hear_key(event: KeyEvent, is_down: Bool) {
  if keys.gesture_for(event, is_down) is some(gesture) { session.hear(gesture) }
}

// The canvas hears no move that's over a dialog or a button. A finger there isn't pointing.
task follow_mouse {
  document.on_pointermove(event => {
    if event.pointer_type == "touch" { return }
    room = document.element("#room").get_bounding_client_rect()
    (x, y) = (event.client_x - room.left, event.client_y - room.top)
    session.hear(:hover(spot_in(x, y, room.width, room.height)))
  }, capture: true)

  await until false
}

// A key that's let go in another window is never reported.
task release_keys {
  loop {
    await Window.wait_for(["blur"])
    session.hear(:leave_window)
  }
}
