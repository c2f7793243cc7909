// Turns what hands do into the game's inputs. This remembers which keys and fingers are down.
import shading { Vec2, vec2 }
import ./controls { Sign, Steering }
import ./picture/camera { Camera }
import ./picture/house
import ./visit { Input }

// `x` and `y` are the way that it points in the window.
pub table Arrow | x: F32 | y: F32 {
  left          | -1     | 0
  right         | 1      | 0
  up            | 0      | -1
  down          | 0      | 1
}

// A mouse, a pen or a finger. Its `spot` on the canvas runs from (0, 0) to (1, 1).
pub data Pointer { id: Int, spot: Vec2 }

// A pointer that moves makes one gesture: a `move` over the room, or a `hover` where it can't drag,
// such as over a dialog or a button.
pub type Gesture =
  | press(Pointer)
  | move(Pointer)
  | hover(spot: Vec2)
  | release(pointer_id: Int)
  | right_click(spot: Vec2)
  | hold(arrow: Arrow, with_shift: Bool)
  | repeat(Arrow)
  | let_go(arrow: Arrow, with_shift: Bool)
  | shift(is_down: Bool)
  | leave_window
  | dash
  | rest
  | toggle_guide
  | toggle_aiming
  | throw

// What's steering you. It's only ever what was pressed last, so a thumb, a mouse or an arrow that's
// still down from dangling a foot can't spoil a dash.
type Grip = nothing | pointer(id: Int) | arrows(held: List<Arrow>, leaps: Bool)

// While `is_aiming`, the next press throws a sock, and the arrows move `pointed_at`.
// `is_at_pointer` says that the pointer put it where it is.
// `may_repeat` has the arrows that are down, apart from any that went down in a pause.
pub type Hands {
  pub readonly is_aiming: Bool = false,
  pub readonly pointed_at: Vec2 = vec2(0.5, 0.5),
  is_at_pointer: Bool = false,
  grip: Grip = :nothing,
  may_repeat: Set<Arrow> = Set(),
}

pub fn Hands.new() -> Hands { Hands {} }

// This forgets everything but where the pointer is.
pub fn Hands.start_afresh(edit self) {
  self = Hands { pointed_at: @pointed_at, is_at_pointer: @is_at_pointer }
}

pub fn Hands.make(edit self, gesture: Gesture, camera: Camera) -> Input? {
  if gesture is :hold(arrow, _) { _ = @may_repeat.add(arrow) }
  if gesture is :let_go(arrow, _) { _ = @may_repeat.swap_remove(arrow) }

  match gesture {
    :press(pointer) if house.is_outdoors(camera.under(pointer.spot)) => none
    :press(pointer) if @is_aiming => @throw_at(pointer.spot, camera)
    :press(pointer) => {
      @grip = :pointer(pointer.id)
      :press(camera.point_under(pointer.spot))
    }
    :move(pointer) => {
      @point_at(pointer.spot)
      if @grip == :pointer(pointer.id) { :drag(camera.point_under(pointer.spot)) } else { none }
    }
    :hover(spot) => {
      // Reaching for a dialog's button doesn't spoil an aim that you're taking by the keys.
      if @is_at_pointer or not @is_aiming { @point_at(spot) }
      none
    }
    :release(id) => {
      if @grip == :pointer(id) { @grip = :nothing }
      none
    }
    :right_click(spot) => @throw_at(spot, camera)
    :hold(arrow, _) | :repeat(arrow) if @is_aiming and @may_repeat.has(arrow) => {
      @nudge_aim(arrow, camera)
      none
    }
    :repeat(_) => none
    :hold(arrow, with_shift) => @steer(@held_besides(arrow) + [arrow], camera, leaps: with_shift)
    :let_go(arrow, _) if not @held().has(arrow) => none
    :let_go(arrow, with_shift) => {
      // A Shift that's down counts only if it did already, since it may have gone down in a pause.
      @steer(@held_besides(arrow), camera, leaps: with_shift and @grip is :arrows(_, true))
    }
    :shift(_) | :leave_window if @held().is_empty() => none
    :shift(is_down) => @steer(@held(), camera, leaps: is_down)
    :leave_window => @steer([], camera, leaps: false)
    :dash => @order(:dash)
    :rest => @order(:rest)
    :toggle_guide => @order(:toggle_guide)
    :toggle_aiming => {
      @is_aiming = not @is_aiming
      none
    }
    :throw => @throw_at(@pointed_at, camera)
  }
}

// A dialog hides a pointer's release from the canvas, so a drag can't outlast a pause.
pub fn Hands.pause(edit self) {
  if @grip is :pointer(_) { @grip = :nothing }
}

// During a pause you can let go of keys and move the mouse, but nothing that you press is heard.
pub fn Hands.make_while_paused(edit self, gesture: Gesture, camera: Camera) -> Input? {
  match gesture {
    :let_go(_, _) | :shift(false) | :leave_window | :hover(_) => @make(gesture, camera)
    else => none
  }
}

fn Hands.order(edit self, input: Input) -> Input {
  @grip = :nothing
  input
}

fn Hands.throw_at(edit self, spot: Vec2, camera: Camera) -> Input {
  @is_aiming = false
  :throw(camera.point_under(spot))
}

fn Hands.point_at(edit self, spot: Vec2) { (@pointed_at, @is_at_pointer) = (spot, true) }

const knots_per_tap = 5

fn Hands.nudge_aim(edit self, arrow: Arrow, camera: Camera) {
  pixels = vec2(arrow.x, arrow.y) * knots_per_tap / camera.pixel()
  @pointed_at = (@pointed_at + pixels / camera.window).max(Vec2.zero()).min(vec2(1, 1))
  @is_at_pointer = false
}

fn Hands.held(self) -> List<Arrow> {
  if @grip is :arrows(held, _) { held } else { [] }
}

fn Hands.held_besides(self, arrow: Arrow) -> List<Arrow> { @held().filter(other => other != arrow) }

fn Hands.steer(edit self, held: [Arrow], camera: Camera, leaps: Bool) -> Input {
  @grip = :arrows(held, leaps)
  (across, down) = if camera.is_turned() {
    (sign(held, :down, :up), sign(held, :left, :right))
  } else {
    (sign(held, :left, :right), sign(held, :up, :down))
  }

  :steer(Steering { across, down, leaps })
}

fn sign(held: [Arrow], less: Arrow, more: Arrow) -> Sign {
  if held.has(less) == held.has(more) { 0 } else if held.has(more) { 1 } else { -1 }
}
