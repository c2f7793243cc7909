// Turns gestures into the game's inputs. This remembers which keys and fingers are down.
import shading { Vec2 }
import ./aim { Aim }
import ./controls { Sign, Steering }
import ./gestures { Arrow, ArrowGesture, CommandGesture, Gesture, Pointer, PointerGesture }
import ./picture/camera { Camera }
import ./picture/house
import ./visit { Input }

// What's steering you. It's only ever what was pressed last, so a thumb, a mouse or an arrow that's
// still down from dangling a foot can't spoil a dash.
type Grip = nothing | pointer(id: Int) | arrows(held: List<Arrow>, leaps: Bool)

// `may_repeat` has the arrows that are down, apart from any that went down in a pause.
pub type Hands {
  pub readonly aim: Aim = Aim(),
  grip: Grip = :nothing,
  may_repeat: Set<Arrow> = Set(),
}

pub fn Hands.new() -> Hands { Hands {} }

// This forgets everything but where the pointer is.
pub fn Hands.start_afresh(edit self) {
  self = Hands { aim: @aim }
  @aim.lower()
}

pub fn Hands.make(edit self, gesture: Gesture, camera: Camera) -> Input? {
  match gesture {
    :pointer(made) => @use_pointer(made, camera)
    :arrows(made) => @use_arrows(made, camera)
    :command(made) => @command(made, camera)
  }
}

// A dialog hides a pointer's release from the canvas, so a drag can't outlast a pause.
pub fn Hands.pause(edit self) {
  if @grip is :pointer(_) { @grip = :nothing }
}

// During a pause you can let go of keys and move the mouse, but nothing that you press is heard.
pub fn Hands.make_while_paused(edit self, gesture: Gesture, camera: Camera) -> Input? {
  is_heard = gesture is :arrows(:let_go(_, _) | :shift(false) | :leave_window) | :pointer(:hover(_))
  if is_heard { @make(gesture, camera) } else { none }
}

fn Hands.use_pointer(edit self, gesture: PointerGesture, camera: Camera) -> Input? {
  match gesture {
    :press(pointer) => return @press(pointer, camera)
    :move(pointer) => return @move(pointer, camera)
    :right_click(spot) => return @throw_at(spot, camera)
    :hover(spot) => @aim.hover_at(spot)
    :release(id) => if @grip == :pointer(id) { @grip = :nothing }
  }

  none
}

fn Hands.press(edit self, pointer: Pointer, camera: Camera) -> Input? {
  if house.is_outdoors(camera.under(pointer.spot)) { return none }
  if @aim.is_being_taken { return @throw_at(pointer.spot, camera) }

  @grip = :pointer(pointer.id)
  :press(camera.point_under(pointer.spot))
}

fn Hands.move(edit self, pointer: Pointer, camera: Camera) -> Input? {
  @aim.point_at(pointer.spot)
  if @grip == :pointer(pointer.id) { :drag(camera.point_under(pointer.spot)) } else { none }
}

fn Hands.throw_at(edit self, spot: Vec2, camera: Camera) -> Input {
  @aim.lower()
  :throw(camera.point_under(spot))
}

fn Hands.use_arrows(edit self, gesture: ArrowGesture, camera: Camera) -> Input? {
  match gesture {
    :hold(arrow, with_shift) => @hold(arrow, with_shift, camera)
    :repeat(arrow) => @repeat(arrow, camera)
    :let_go(arrow, with_shift) => @let_go(arrow, with_shift, camera)
    :shift(is_down) => if @held().is_empty() {
      none
    } else {
      @steer(@held(), camera, leaps: is_down)
    }
    :leave_window => if @held().is_empty() { none } else { @steer([], camera, leaps: false) }
  }
}

fn Hands.hold(edit self, arrow: Arrow, with_shift: Bool, camera: Camera) -> Input? {
  _ = @may_repeat.add(arrow)
  if @aim.is_being_taken {
    @aim.nudge(arrow, camera)
    return none
  }

  @steer(@held_besides(arrow) + [arrow], camera, leaps: with_shift)
}

fn Hands.repeat(edit self, arrow: Arrow, camera: Camera) -> Input? {
  if @aim.is_being_taken and @may_repeat.has(arrow) { @aim.nudge(arrow, camera) }
  none
}

fn Hands.let_go(edit self, arrow: Arrow, with_shift: Bool, camera: Camera) -> Input? {
  _ = @may_repeat.swap_remove(arrow)
  if not @held().has(arrow) { return none }

  // A Shift that's down counts only if it did already, since it may have gone down in a pause.
  @steer(@held_besides(arrow), camera, leaps: with_shift and @grip is :arrows(_, true))
}

fn Hands.held(self) -> List<Arrow> {
  if @grip is :arrows(held, _) { held } else { [] }
}

fn Hands.held_besides(self, arrow: Arrow) -> List<Arrow> { @held().filter(other => other != arrow) }

fn Hands.steer(edit self, held: [Arrow], camera: Camera, leaps: Bool) -> Input {
  @grip = :arrows(held, leaps)
  (across, down) = if camera.is_turned() {
    (sign(held, :down, :up), sign(held, :left, :right))
  } else {
    (sign(held, :left, :right), sign(held, :up, :down))
  }

  if across == 0 and down == 0 { :stop_steering } else { :steer(Steering { across, down, leaps }) }
}

fn sign(held: [Arrow], less: Arrow, more: Arrow) -> Sign {
  if held.has(less) == held.has(more) { 0 } else if held.has(more) { 1 } else { -1 }
}

fn Hands.command(edit self, gesture: CommandGesture, camera: Camera) -> Input? {
  match gesture {
    :dash => @order(:dash)
    :rest => @order(:rest)
    :toggle_guide => @order(:toggle_guide)
    :throw => @throw_at(@aim.spot, camera)
    :toggle_aiming => {
      @aim.toggle()
      none
    }
  }
}

fn Hands.order(edit self, input: Input) -> Input {
  @grip = :nothing
  input
}
