// Where T would throw a sock.
import shading { Vec2, vec2 }
import ./gestures { Arrow }
import ./picture/camera { Camera }

const knots_per_tap = 5

// The `spot` is on the canvas, as a pointer's is. While the aim `is_being_taken`, its sights show,
// the arrows move it, and the next press throws.
pub type Aim {
  pub readonly spot: Vec2 = vec2(0.5, 0.5),
  pub readonly is_being_taken: Bool = false,
  is_at_pointer: Bool = false,
}

pub fn Aim.new() -> Aim { Aim {} }

pub fn Aim.toggle(edit self) { @is_being_taken = not @is_being_taken }

pub fn Aim.lower(edit self) { @is_being_taken = false }

pub fn Aim.point_at(edit self, spot: Vec2) { (@spot, @is_at_pointer) = (spot, true) }

// Reaching for a dialog's button doesn't spoil an aim that you're taking by the keys.
pub fn Aim.hover_at(edit self, spot: Vec2) {
  if @is_at_pointer or not @is_being_taken { @point_at(spot) }
}

pub fn Aim.nudge(edit self, arrow: Arrow, camera: Camera) {
  pixels = vec2(arrow.x, arrow.y) * knots_per_tap / camera.pixel()
  @spot = (@spot + pixels / camera.window).max(Vec2.zero()).min(vec2(1, 1))
  @is_at_pointer = false
}
