// Shapes and light that the whole picture shares.
import shading { Vec2, exp, saturate, vec2 }

// The sun comes in over the top wall. This is where a shadow falls, for each knot of height.
pub const shadow_fall = vec2(0.45, 0.8)

// How far `at` is outside a rounded box around the origin. It's negative inside.
pub fn outside_box(at: Vec2, half_size: Vec2, rounding: F32 = 0) -> F32 {
  corner = at.abs() - half_size + rounding
  corner.max(Vec2.zero()).length() + min(max(corner.x, corner.y), 0) - rounding
}

// The same for a heart that just fits in a square from -1 to 1: two circles on a diamond.
pub fn outside_heart(at: Vec2) -> F32 {
  turned = vec2(at.x.abs(), at.y - 0.1).rotate(vec2(0.707, 0.707))
  min(outside_box(turned, vec2(0.56, 0.56)), (turned - vec2(0.56, 0)).length() - 0.56)
}

// How much of a pixel a shape covers, when its edge is smoothed over `blur`.
pub fn cover(outside: F32, blur: F32) -> F32 { saturate(0.5 - outside / blur) }

// How much of the way to its goal something eases in one frame, whatever the frame rate.
pub fn ease(rate: F32, seconds: F32) -> F32 { 1 - exp(-rate * seconds) }
