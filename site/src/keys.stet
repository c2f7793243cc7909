// What each key means.
import widgets/shortcuts { Command, Listener }
import ./gestures { Arrow, ArrowGesture }

pub type Action = dash | rest | aim | throw | guide | close_up | start_over | scrapbook | help

pub const commands: List<Command<Action>> = [
  Command { id: :dash, label: "Dash for the next perch", keys: "space" },
  Command { id: :rest, label: "Pull your foot in", keys: "x" },
  Command { id: :throw, label: "Throw a sock at the pointer", keys: "t" },
  Command { id: :guide, label: "Show me", keys: "g" },
  Command { id: :close_up, label: "Look closer", keys: "z" },
  Command { id: :start_over, label: "Start over", keys: "r" },
  Command { id: :scrapbook, label: "Scrapbook", keys: "b" },
  Command { id: :help, label: "How to play", keys: "?" },
]

pub fn action_for(edit listener: Listener, key: KeyEvent) -> Action? {
  // The listener hears the repeats too, so that the browser doesn't act on them.
  action = listener.press(unshifted(key), commands)
  if key.repeat { none } else { action }
}

// Shift may be down for stepping off an edge.
fn unshifted(key: KeyEvent) -> KeyEvent { KeyEvent { ..key, shift: false } }

fn is_command(key: KeyEvent) -> Bool {
  shortcuts.keys_of(unshifted(key)) is some(keys) and commands.any(command => command.keys == keys)
}

table arrow_for(code: Str) -> Arrow? {
  "ArrowLeft" or "KeyA"  => :left
  "ArrowRight" or "KeyD" => :right
  "ArrowUp" or "KeyW"    => :up
  "ArrowDown" or "KeyS"  => :down
  else                   => none
}

pub fn gesture_for(key: KeyEvent, is_down: Bool) -> ArrowGesture? {
  if key.key == "Shift" and not key.repeat { return :shift(is_down: key.shift) }

  // Some keyboards have a command's letter where an American one has W, A, S or D.
  if is_command(key) { return none }
  arrow = try arrow_for(key.code)
  if not is_down { return :let_go(arrow, with_shift: key.shift) }
  if key.ctrl or key.meta or key.alt { return none }
  if key.repeat { :repeat(arrow) } else { :hold(arrow, with_shift: key.shift) }
}
