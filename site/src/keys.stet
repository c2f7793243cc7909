// What each key means.
import widgets/shortcuts { Command, Listener }
import ./gestures { Arrow, Gesture }

pub type Action = dash | rest | aim | throw | guide | close_up | start_over | help

pub const commands: List<Command<Action>> = [
  Command { id: :dash, label: "Dash for the next perch", keys: "space" },
  Command { id: :rest, label: "Pull your foot in", keys: "x" },
  Command { id: :throw, label: "Throw a sock at the pointer", keys: "t" },
  Command { id: :guide, label: "Show me", keys: "g" },
  Command { id: :close_up, label: "Look closer", keys: "z" },
  Command { id: :start_over, label: "Start over", keys: "r" },
  Command { id: :help, label: "How to play", keys: "?" },
]

pub fn action_for(edit listener: Listener, key: KeyEvent) -> Action? {
  // Shift may be down for stepping off an edge. The listener hears the repeats too, so that the
  // browser doesn't act on them.
  action = listener.press(KeyEvent { ..key, shift: false }, commands)
  if key.repeat { none } else { action }
}

table arrow_for(code: Str) -> Arrow? {
  "ArrowLeft" or "KeyA"  => :left
  "ArrowRight" or "KeyD" => :right
  "ArrowUp" or "KeyW"    => :up
  "ArrowDown" or "KeyS"  => :down
  else                   => none
}

pub fn gesture_for(key: KeyEvent, is_down: Bool) -> Gesture? {
  if key.key == "Shift" { return :shift(is_down: key.shift) }
  arrow = try arrow_for(key.code)
  if not is_down { return :let_go(arrow, with_shift: key.shift) }
  if key.repeat or key.ctrl or key.meta or key.alt { return none }
  :hold(arrow, with_shift: key.shift)
}
