// Decides whether the room or a button gets the keys. Space dashes in the room, but it presses a
// button that has the focus. So a button round the room only gets the focus from the keyboard, and
// the room takes it back after a click, a command or a dialog.
import browser

pub fn give_to_room() { Window.focus("room") }

pub fn would_press_button(key: Str) -> Bool {
  key is " " | "Enter" and document.active_element?.matches("button") == true
}

fn is_on_button_round_room(event: Event) -> Bool {
  event.target?.as<Element>()?.closest("button:not(dialog *)") is not none
}

fn take_from_button(event: Event) {
  if is_on_button_round_room(event) { give_to_room() }
}

task keep_off_buttons {
  // A browser would focus the button as a click began, and leave it so if that was cancelled.
  document.on_mousedown(event => if is_on_button_round_room(event) { event.prevent_default() })
  document.on_pointerdown(event => take_from_button(event))

  // A finger's long press focuses it with no `mousedown`, and a key clicks it with no pointer.
  document.on_contextmenu(event => take_from_button(event))
  document.on_click(event => take_from_button(event))
  await until false
}

// A key's repeats go to whatever has the focus by then, which it wasn't meant for. This listens on
// their way in, since a key's event never leaves a dialog.
task disarm_held_keys {
  document.on_keydown(event => {
    would_act = event.key == "Escape" or would_press_button(event.key)
    if event.repeat and would_act { event.prevent_default() }
  }, capture: true)

  await until false
}
