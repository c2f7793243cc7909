// What the window shows. The picture is measured in knots, from the carpet's top left corner.
import shading { Camera2d, Vec2, mix, vec2 }
import ../rules/floor { Point, knot }
import ./paint { ease }

const middle = vec2(226, 100)

// `window` is in pixels.
pub data Camera { window: Vec2 = vec2(16, 9), centre: Vec2 = middle, zoom: F32 = 1 }

pub fn in_knots(at: Point) -> Vec2 { vec2(F32(at.x), F32(at.y)) / F32(knot) }

// In a tall window the house is turned on end, with the kitchen at the top.
pub fn Camera.is_turned(self) -> Bool { @window.y > @window.x }

// The size of the picture in pixels, before it's turned.
pub fn Camera.picture_size(self) -> Vec2 {
  if @is_turned() { vec2(@window.y, @window.x) } else { @window }
}

// The width of one pixel, in knots.
pub fn Camera.pixel(self) -> F32 { (@whole() / @picture_size()).max_abs_component() / @zoom }

// The whole house. In a wide window the page's words lie over the canvas, and need room too.
fn Camera.whole(self) -> Vec2 {
  vec2(484, if @is_turned() { 228 } else { 276 })
}

pub fn Camera.view(self) -> Camera2d {
  size = @picture_size() * @pixel()
  Camera2d { top_left: @centre - size / 2, size }
}

// Both `spot` and the result run from (0, 0) to (1, 1).
pub fn Camera.in_picture(self, spot: Vec2) -> Vec2 {
  if @is_turned() { vec2(1 - spot.y, spot.x) } else { spot }
}

pub fn Camera.under(self, spot: Vec2) -> Vec2 {
  @view().top_left + @in_picture(spot) * @view().size
}

pub fn Camera.point_under(self, spot: Vec2) -> Point {
  at = @under(spot) * F32(knot)
  Point.nearest(at.x.to_int_clamped(), at.y.to_int_clamped())
}

// The direction in the picture that's to the viewer's right.
pub fn Camera.upright(self) -> Vec2 {
  if @is_turned() { vec2(0, 1) } else { vec2(1, 0) }
}

// Eases toward a subject, without showing more of the outdoors than the whole view does.
pub fn Camera.close_in(edit self, subject: Vec2, zoom: F32, seconds: F32) {
  leeway = @whole() / 2 * (1 - 1 / zoom)
  @centre = @centre.mix(subject.max(middle - leeway).min(middle + leeway), ease(4, seconds))
  @zoom = 1 / mix(1 / @zoom, 1 / zoom, ease(4, seconds))
}
