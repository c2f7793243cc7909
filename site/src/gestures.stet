// Turns what hands do into the game's inputs. This remembers which keys and fingers are down.
import shading { Vec2 }
import ./controls { Sign, Steering }
import ./picture/camera { Camera }
import ./rules/floor { Point }
import ./visit { Input }

pub type Arrow = left | right | up | down

// A mouse, a pen or a finger. Its `spot` on the canvas runs from (0, 0) to (1, 1).
pub data Pointer { id: Int, spot: Vec2 }

pub type Gesture =
  | press(Pointer)
  | move(Pointer)
  | release(Pointer)
  | right_click(Pointer)
  | hold(arrow: Arrow, with_shift: Bool)
  | let_go(arrow: Arrow, with_shift: Bool)
  | leave_window
  | dash
  | rest
  | toggle_guide
  | toggle_aiming
  | throw

// While `is_aiming`, the next press throws a sock. Only the pointer that pressed last drags, so a
// thumb that's still down can't steer a dash.
pub type Hands {
  pub readonly is_aiming: Bool = false,
  pointed_at: Point? = none,
  held: List<Arrow> = [],
  dragging_id: Int? = none,
}

pub fn Hands.new() -> Hands { Hands {} }

// Someone who has no pointer throws toward the middle of the room.
const middle = Point { x: floor.carpet_length / 2, y: floor.breadth / 2 }

pub fn Hands.make(edit self, gesture: Gesture, camera: Camera) -> Input? {
  match gesture {
    :press(pointer) if @is_aiming => @throw_at(camera.point_under(pointer.spot))
    :press(pointer) => {
      @dragging_id = pointer.id
      :press(camera.point_under(pointer.spot))
    }
    :move(pointer) => {
      @pointed_at = camera.point_under(pointer.spot)
      if @dragging_id == pointer.id { :drag(camera.point_under(pointer.spot)) } else { none }
    }
    :release(pointer) => {
      if @dragging_id == pointer.id { @dragging_id = none }
      none
    }
    :right_click(pointer) => @throw_at(camera.point_under(pointer.spot))
    :hold(arrow, with_shift) => {
      if not @held.has(arrow) { @held.push(arrow) }
      @steer(camera, leaps: with_shift)
    }
    :let_go(arrow, with_shift) => {
      if not @held.has(arrow) { return none }
      @held.retain(other => other != arrow)
      @steer(camera, leaps: with_shift)
    }
    :leave_window => {
      if @held.is_empty() { return none }
      @held.clear()
      @steer(camera, leaps: false)
    }
    :dash => {
      // Arrows that are still held from dangling a foot mustn't steer the dash into the heap.
      @held.clear()
      :dash
    }
    :rest => :rest
    :toggle_guide => :toggle_guide
    :toggle_aiming => {
      @is_aiming = not @is_aiming
      none
    }
    :throw => @throw_at(@pointed_at else middle)
  }
}

fn Hands.throw_at(edit self, aim: Point) -> Input {
  @is_aiming = false
  :throw(aim)
}

fn Hands.steer(self, camera: Camera, leaps: Bool) -> Input {
  (across, down) = if camera.is_turned() {
    (@sign(:down, :up), @sign(:left, :right))
  } else {
    (@sign(:left, :right), @sign(:up, :down))
  }

  :steer(Steering { across, down, leaps })
}

fn Hands.sign(self, less: Arrow, more: Arrow) -> Sign {
  if @held.has(less) == @held.has(more) { 0 } else if @held.has(more) { 1 } else { -1 }
}
