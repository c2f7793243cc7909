// What hands can do with a pointer or a keyboard. hands.stet says what each gesture means.
import shading { Vec2 }

pub type Gesture = pointer(PointerGesture) | arrows(ArrowGesture) | command(CommandGesture)

// A mouse, a pen or a finger. Its `spot` on the canvas runs from (0, 0) to (1, 1).
pub data Pointer { id: Int, spot: Vec2 }

// A pointer that moves makes one gesture: a `move` over the room, or a `hover` where it can't drag,
// such as over a dialog or a button.
pub type PointerGesture =
  | press(Pointer)
  | move(Pointer)
  | hover(spot: Vec2)
  | release(pointer_id: Int)
  | right_click(spot: Vec2)

// `x` and `y` are the way that it points in the window.
pub table Arrow | x: F32 | y: F32 {
  left          | -1     | 0
  right         | 1      | 0
  up            | 0      | -1
  down          | 0      | 1
}

pub type ArrowGesture =
  | hold(arrow: Arrow, with_shift: Bool)
  | repeat(Arrow)
  | let_go(arrow: Arrow, with_shift: Bool)
  | shift(is_down: Bool)
  | leave_window

pub type CommandGesture = dash | rest | toggle_guide | toggle_aiming | throw
