// What the window shows. The picture is measured in knots, from the carpet's top left corner.
import shading { Camera2d, Vec2, mix, vec2 }
import ../rules/floor { Point, knot }
import ./house { middle }
import ./paint { ease }

// The band that the page's words leave clear. The canvas's own top is 0, and its bottom is 1.
pub data Clearing { top: F32 = 0, bottom: F32 = 1 }

// `window` is in pixels.
pub data Camera {
  window: Vec2 = vec2(16, 9),
  clearing: Clearing = Clearing {},
  centre: Vec2 = middle,
  zoom: F32 = 1,
}

pub fn in_knots(at: Point) -> Vec2 { vec2(F32(at.x), F32(at.y)) / F32(knot) }

// In a tall window the house is turned on end, with the kitchen at the top.
pub fn Camera.is_turned(self) -> Bool { @window.y > @window.x }

// The size of the picture in pixels, before it's turned.
pub fn Camera.picture_size(self) -> Vec2 {
  if @is_turned() { vec2(@window.y, @window.x) } else { @window }
}

// The width of one pixel, in knots.
pub fn Camera.pixel(self) -> F32 { @ordinary_pixel() / @zoom }

// Before any zoom, the house has to fit both the window and the clearing. In a tiny window the
// words may leave no clearing at all.
fn Camera.ordinary_pixel(self) -> F32 {
  clear_pixels = max((@clearing.bottom - @clearing.top) * @window.y, 1)
  max((@whole() / @picture_size()).max_abs_component(), @house_height() / clear_pixels)
}

// From its top to its bottom as the viewer sees it, in knots.
fn Camera.house_height(self) -> F32 {
  if @is_turned() { house.outer_size.x } else { house.outer_size.y }
}

// How many pixels the house has to move down from the middle of the window, to be in the clearing.
fn Camera.nudge(self) -> F32 {
  margin = (@window.y - @house_height() / @ordinary_pixel()) / 2
  max(@clearing.top * @window.y - margin, 0) - max((1 - @clearing.bottom) * @window.y - margin, 0)
}

// The whole house, with the least of the outdoors that's shown around it.
fn Camera.whole(self) -> Vec2 {
  vec2(484, if @is_turned() { 228 } else { 276 })
}

pub fn Camera.view(self) -> Camera2d {
  size = @picture_size() * @pixel()
  down = @upright().perpendicular()
  Camera2d { top_left: @centre - size / 2 - down * (@nudge() * @pixel()), size }
}

// Both `spot` and the result run from (0, 0) to (1, 1).
pub fn Camera.in_picture(self, spot: Vec2) -> Vec2 {
  if @is_turned() { vec2(1 - spot.y, spot.x) } else { spot }
}

pub fn Camera.under(self, spot: Vec2) -> Vec2 {
  @view().top_left + @in_picture(spot) * @view().size
}

pub fn Camera.point_under(self, spot: Vec2) -> Point {
  at = @under(spot) * F32(knot)
  Point.nearest(at.x.to_int_clamped(), at.y.to_int_clamped())
}

// The direction in the picture that's to the viewer's right.
pub fn Camera.upright(self) -> Vec2 {
  if @is_turned() { vec2(0, 1) } else { vec2(1, 0) }
}

// Eases toward a subject, without showing more of the outdoors than the whole view does.
pub fn Camera.close_in(edit self, subject: Vec2, zoom: F32, seconds: F32) {
  leeway = @whole() / 2 * (1 - 1 / zoom)
  @centre = @centre.mix(subject.max(middle - leeway).min(middle + leeway), ease(4, seconds))
  @zoom = 1 / mix(1 / @zoom, 1 / zoom, ease(4, seconds))
}
