import ./controls { Steering }
import ./gestures { Hands }
import ./picture/camera { Camera }

fn key_of(command: Command<Action>) -> KeyEvent {
  KeyEvent { key: if command.keys == "space" { " " } else { command.keys } }
}

fn action_of(key: KeyEvent) -> Action? {
  var listener = Listener()
  action_for(edit listener, key)
}

test "each command runs when its key goes down, and not again while it's held" {
  for command in commands {
    expect action_of(key_of(command)) == command.id
    expect action_of(KeyEvent { ..key_of(command), repeat: true }) is none
  }
}

test "each command works with Shift down" {
  for command in commands {
    key = key_of(command)
    expect action_of(KeyEvent { ..key, key: key.key.upper_ascii(), shift: true }) == command.id
  }
}

table Key | code: Str {
  left    | "ArrowLeft"
  right   | "ArrowRight"
  up      | "ArrowUp"
  down    | "ArrowDown"
  shift   | "ShiftLeft"
}

test "you steer by the keys that are down now, in whatever order they came" (toggled: List<Key>) {
  var hands = Hands(), down = Set<Key>(), steering = Steering { across: 0, down: 0 }
  for key in toggled {
    if down.has(key) { _ = down.swap_remove(key) } else { _ = down.add(key) }
    event = KeyEvent {
      key: key.code.replace("ShiftLeft", "Shift"),
      code: key.code,
      shift: down.has(:shift),
    }

    if gesture_for(event, is_down: down.has(key)) is some(gesture) {
      if hands.make(gesture, Camera {}) is some(:steer(latest)) { steering = latest }
    }

    expect steering.across == Int(down.has(:right)) - Int(down.has(:left))
    expect steering.down == Int(down.has(:down)) - Int(down.has(:up))
    expect steering.leaps == down.has(:shift) or (steering.across, steering.down) == (0, 0)
  }
}

test "Z on a French keyboard looks closer, and doesn't also steer as the W in its place would" {
  key = KeyEvent { key: "z", code: "KeyW" }
  expect action_of(key) == :close_up and gesture_for(key, is_down: true) is none
}

test "on any keyboard, a letter in the place of W, A, S or D either steers or is a command" {
  for letter in "abcdefghijklmnopqrstuvwxyzXTGZR?ц".chars {
    for code in ["KeyW", "KeyA", "KeyS", "KeyD"] {
      for shift in [false, true] {
        key = KeyEvent { key: "{letter}", code, shift }
        expect (action_of(key) is none) != (gesture_for(key, is_down: true) is none)
      }
    }
  }
}
