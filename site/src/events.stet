// Passes the browser's events on to the session, as gestures and actions.
import browser
import shading { Vec2, vec2 }
import widgets/shortcuts
import ./focus
import ./gestures { Pointer }
import ./keys
import ./session

var listener = shortcuts.Listener()

pub fn press_key(event: KeyEvent) {
  if focus.would_press_button(event.key) { return }
  hear_key(event, is_down: true)
  if session.is_paused { return }

  action = keys.action_for(edit @listener, event) else return
  focus.give_to_room()
  session.perform(action)
}

pub fn release_key(event: KeyEvent) { hear_key(event, is_down: false) }

fn hear_key(event: KeyEvent, is_down: Bool) {
  if keys.gesture_for(event, is_down) is some(gesture) { session.hear(:arrows(gesture)) }
}

// A key that's let go in another window is never reported.
task release_keys {
  loop {
    await Window.wait_for(["blur"])
    session.hear(:arrows(:leave_window))
  }
}

// Handlers on the canvas would hear no move that's over a dialog or a button, and would have Stet
// hold the pointer there for as long as any of the mouse's buttons was down.
task follow_pointers {
  document.on_pointerdown(event => if is_press(event) { press(event) })
  document.on_pointerup(event => if is_on_canvas(event) { release(event) })
  document.on_pointercancel(event => if is_on_canvas(event) { release(event) })

  // While one of a mouse's buttons is held, the others go down and come up in `pointermove`s. A
  // `mousedown` still comes for each.
  document.on_mousedown(event => if is_right_click(event) { right_click(event) })
  document.on_pointermove(event => {
    if not holds_a_press(event) { release(event) }
    move(event)
    if adds_a_press(event) { press(event) }
  }, capture: true)

  await until false
}

// The canvas holds the pointer only for a press, so buttons can be clicked while the right is down.
fn press(event: browser.PointerEvent) {
  canvas().set_pointer_capture(event.pointer_id)
  session.hear(:pointer(:press(pointer_of(event))))
}

fn release(event: browser.PointerEvent) {
  id = event.pointer_id
  if canvas().has_pointer_capture(id) { canvas().release_pointer_capture(id) }
  session.hear(:pointer(:release(id)))
}

// Nothing is dragged in a pause, or by the move that begins a press. A finger that isn't on the
// room isn't pointing at it.
fn move(event: browser.PointerEvent) {
  if is_on_canvas(event) and not session.is_paused and not adds_a_press(event) {
    session.hear(:pointer(:move(pointer_of(event))))
  } else if event.pointer_type != "touch" {
    session.hear(:pointer(:hover(spot_of(event))))
  }
}

fn right_click(event: MouseEvent) { session.hear(:pointer(:right_click(spot_of(event)))) }

const right_button = 2

// A browser numbers a button one way when it changes, and another way among those that are held.
table held_bit(button: Int) -> Int {
  0    => 1
  1    => 4
  2    => 2
  3    => 8
  4    => 16
  else => 0
}

// On the canvas, the right button throws a sock, and any other presses.
fn is_right_click(event: MouseEvent) -> Bool {
  is_on_canvas(event) and event.button == right_button
}

fn is_press(event: MouseEvent) -> Bool { is_on_canvas(event) and event.button != right_button }

fn adds_a_press(event: MouseEvent) -> Bool {
  (event.buttons & held_bit(event.button)) != 0 and is_press(event)
}

fn holds_a_press(event: MouseEvent) -> Bool { (event.buttons & ~held_bit(right_button)) != 0 }

fn canvas() -> Element { document.element("#room") }

fn is_on_canvas(event: Event) -> Bool { canvas().is_same_node(event.target?.as<Node>()) }

fn pointer_of(event: browser.PointerEvent) -> Pointer {
  Pointer { id: event.pointer_id, spot: spot_of(event) }
}

fn spot_of(event: MouseEvent) -> Vec2 {
  room = canvas().get_bounding_client_rect()
  vec2(
    F32((event.client_x - room.left) / max(room.width, 1.0)),
    F32((event.client_y - room.top) / max(room.height, 1.0)),
  )
}
