// Passes the browser's events on to the session, as gestures.
import shading { vec2 }
import ./gestures { Pointer }
import ./keys
import ./session

const right_button = 2

fn pointer_of(event: PointerEvent) -> Pointer {
  spot = vec2(F32(event.x / max(event.width, 1.0)), F32(event.y / max(event.height, 1.0)))
  Pointer { id: event.id, spot }
}

pub fn press(event: PointerEvent) {
  if event.button != right_button { session.hear(:press(pointer_of(event))) }
}

// This is for `mousedown`, since a browser sends no `pointerdown` while another button is held.
pub fn press_button(event: PointerEvent) {
  if event.button == right_button { session.hear(:right_click(pointer_of(event))) }
}

pub fn move(event: PointerEvent) { session.hear(:move(pointer_of(event))) }

pub fn release(event: PointerEvent) { session.hear(:release(pointer_of(event))) }

pub fn hear_key(event: KeyEvent, is_down: Bool) {
  if keys.gesture_for(event, is_down) is some(gesture) { session.hear(gesture) }
}

// A key that's let go in another window is never reported.
task release_keys {
  loop {
    await Window.wait_for(["blur"])
    session.hear(:leave_window)
  }
}
