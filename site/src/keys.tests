import shading { vec2 }
import ./controls { Steering }
import ./hands { Hands }
import ./picture/camera { Camera }
import ./rules/floor
import ./visit { Input }

fn key_of(command: Command<Action>) -> KeyEvent {
  KeyEvent { key: if command.keys == "space" { " " } else { command.keys } }
}

fn action_of(key: KeyEvent) -> Action? {
  var listener = Listener()
  action_for(edit listener, key)
}

test "each command runs when its key goes down, and not again while it's held" {
  for command in commands {
    expect action_of(key_of(command)) == command.id
    expect action_of(KeyEvent { ..key_of(command), repeat: true }) is none
  }
}

test "each command works with Shift down" {
  for command in commands {
    key = key_of(command)
    expect action_of(KeyEvent { ..key, key: key.key.upper_ascii(), shift: true }) == command.id
  }
}

table Key | code: Str {
  left    | "ArrowLeft"
  right   | "ArrowRight"
  up      | "ArrowUp"
  down    | "ArrowDown"
  shift   | "ShiftLeft"
}

fn keep_track(edit steering: Steering?, input: Input?) {
  if input is some(:steer(latest)) { steering = latest }
  if input == :stop_steering { steering = none }
}

test "you steer by the keys that are down now, in whatever order they came" (toggled: List<Key>) {
  var hands = Hands(), down = Set<Key>(), steering: Steering? = none
  for key in toggled {
    if down.has(key) { _ = down.swap_remove(key) } else { _ = down.add(key) }
    event = KeyEvent {
      key: key.code.replace("ShiftLeft", "Shift"),
      code: key.code,
      shift: down.has(:shift),
    }

    if gesture_for(event, is_down: down.has(key)) is some(gesture) {
      keep_track(edit steering, hands.make(:arrows(gesture), Camera {}))
    }

    expect (steering?.across else 0) == Int(down.has(:right)) - Int(down.has(:left))
    expect (steering?.down else 0) == Int(down.has(:down)) - Int(down.has(:up))
    expect steering?.leaps == down.has(:shift) or steering is none
  }
}

test "Z on a French keyboard looks closer, and doesn't also steer as the W in its place would" {
  key = KeyEvent { key: "z", code: "KeyW" }
  expect action_of(key) == :close_up and gesture_for(key, is_down: true) is none
}

test "on any keyboard, a letter in the place of W, A, S or D either steers or is a command" {
  for letter in "abcdefghijklmnopqrstuvwxyzXTGZR?ц".chars {
    for code in ["KeyW", "KeyA", "KeyS", "KeyD"] {
      for shift in [false, true] {
        key = KeyEvent { key: "{letter}", code, shift }
        expect (action_of(key) is none) != (gesture_for(key, is_down: true) is none)
      }
    }
  }
}

fn tap(edit hands: Hands, key: Key, times: Int, camera: Camera) {
  event = KeyEvent { key: key.code, code: key.code }
  for _ in 0..times {
    for is_down in [true, false] {
      if gesture_for(event, is_down) is some(gesture) { _ = hands.make(:arrows(gesture), camera) }
    }
  }
}

type Taps = Int where -18 <= it <= 18

test "while you aim, each tap of an arrow moves the throw five knots that way in the window" (
  right: Taps,
  down: Taps,
  is_tall: Bool,
) {
  lens = Camera { window: if is_tall { vec2(552, 968) } else { vec2(968, 552) } }
  var hands = Hands()
  _ = hands.make(:command(:toggle_aiming), lens)
  tap(edit hands, if right < 0 { :left } else { :right }, right.abs(), lens)
  tap(edit hands, if down < 0 { :up } else { :down }, down.abs(), lens)

  pixels = vec2(F32(right), F32(down)) * 5 / lens.pixel()
  wanted = lens.point_under(vec2(0.5, 0.5) + pixels / lens.window)
  expect hands.make(:command(:throw), lens) is some(:throw(at))
    and floor.distance(at, wanted) < floor.knot
}

// A keyboard, and where it has left your steering and your aim.
type Typist { hands: Hands = Hands(), down: List<Key> = [], steering: Steering? = none }

fn Typist.send(edit self, key: Key, is_down: Bool, is_paused: Bool = false) {
  repeat = is_down and @down.has(key)
  @down.retain(other => other != key)
  if is_down { @down.push(key) }
  name = key.code.replace("ShiftLeft", "Shift")
  event = KeyEvent { key: name, code: key.code, shift: @down.has(:shift), repeat }
  gesture = gesture_for(event, is_down) else return
  made = if is_paused {
    @hands.make_while_paused(:arrows(gesture), Camera {})
  } else {
    @hands.make(:arrows(gesture), Camera {})
  }

  keep_track(edit @steering, made)
}

test "keys that go down in a pause might as well not have, however they repeat or come up" (
  before: List<Key>,
  is_aiming: Bool,
  meanwhile: List<Key>,
  afterward: List<(Key, Bool)>,
) {
  var idle = Typist {}
  for key in before { idle.send(key, is_down: not idle.down.has(key)) }
  if is_aiming { _ = idle.hands.make(:command(:toggle_aiming), Camera {}) }
  idle.hands.pause()

  var busy = copy idle
  for key in meanwhile { busy.send(key, is_down: true, is_paused: true) }
  for (key, repeats) in afterward {
    if idle.down.has(key) { idle.send(key, is_down: repeats) }
    if busy.down.has(key) { busy.send(key, is_down: repeats) }
    expect (busy.steering, busy.hands.aim.spot) == (idle.steering, idle.hands.aim.spot)
  }
}
