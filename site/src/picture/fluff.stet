// How one tuft looks. The rules say where it is, and this adds only its coat, eyes and bounce.
import math { tau }
import shading { Rgb, Rgba, Vec2, direction, mix, random, rgb, sin, smoothstep, srgb, vec2 }
import ../rules/tuft { Colour, Shade, Tuft, tuft_count }
import ./camera { in_knots }
import ./heaps { Heaps }
import ./paint { cover, ease, shadow_fall }

pub table dye(colour: Colour, shade: Shade) -> u32 {
  :red  | :dark   => 0x861a26
  :red  | :middle => 0xbe2a2e
  :red  | :light  => 0xec6a58
  :blue | :dark   => 0x182a5e
  :blue | :middle => 0x24559c
  :blue | :light  => 0x63a4d2
  :gold | :dark   => 0xc98a22
  :gold | :middle => 0xf2b632
  :gold | :light  => 0xffdf8a
}

// `rank` runs from 0 for the first to be drawn to 1 for the last. `joy` is 0 at home and 1 away.
pub data Fluff {
  number: u32,
  colour: Rgb,
  rank: F32,
  quirk: F32,
  home: Vec2,
  at: Vec2,
  velocity: Vec2 = Vec2.zero(),
  joy: F32 = 0,
}

pub fn Fluff.new(tuft: Tuft, number: u32, turn: Int) -> Fluff {
  Fluff {
    number,
    colour: srgb(dye(tuft.yarn.colour, tuft.yarn.shade)) * (0.82 + 0.36 * random(-turn)),
    rank: F32(turn) / F32(tuft_count),
    quirk: random(turn),
    home: in_knots(tuft.home),
    at: in_knots(tuft.home),
  }
}

pub fn Fluff.move(edit self, from: Vec2, to: Vec2, between: F32, seconds: F32) {
  @at = from.mix(to, between)
  @velocity = @velocity.mix(to - from, ease(12, seconds))
  @joy = mix(@joy, smoothstep(0.005, 0.5, (to - @home).length()), ease(7, seconds))
}

// What the tufts need to know about this frame. They all look at their `darling`.
pub data Mood { time: F32, pixel: F32, darling: Vec2 }

// What a pixel needs to know about its tuft. `at` is in radii from the tuft's middle.
pub data Look { at: Vec2, coat: Rgb, quirk: F32, blur: F32, gaze: Vec2, eyes: F32, whites: F32 }

// Where one corner of the tuft's square goes. A runner is stretched out behind its place, and the
// top of a heap is nearer to the eye.
pub fn Fluff.corner(self, corner: Vec2, heaps: Heaps, mood: Mood) -> (Vec2, Look) {
  lift = smoothstep(2, 4.6, heaps.height_at(@at))
  radius = 0.98
    + @joy * (lift * (0.7 + @boldness() * 0.7) - 0.1)
    + max(@joy, @peep(mood)) * @boldness() * 0.8
  bounce = direction(mood.time * (7 + @quirk * 6) + @quirk * 90) * (@joy * (0.12 + lift * 0.5))
  forward = (@velocity + direction(@quirk * tau) * 0.02).normalize_or_zero()
  stretch = @velocity.length() * 0.75 * (1 - 0.8 * @boldness())
  offset = vec2(corner.x * (radius + stretch) - stretch, corner.y * radius).rotate(forward)
  look = Look {
    at: corner.rotate(forward),
    coat: @colour * (heaps.light_at(@at) * (1 + lift * (0.7 * @boldness() - 0.35))),
    quirk: @quirk,
    blur: mood.pixel / radius,
    gaze: ((mood.darling - @at).normalize_or_zero() + @velocity * 4).normalize_or_zero(),
    eyes: @eyes(mood),
    whites: @boldness(),
  }

  (@at + bounce + offset, look)
}

// The few that are drawn last are larger, so that their faces show from across the room.
fn Fluff.boldness(self) -> F32 { smoothstep(0.984, 0.988, @rank) }

// Tufts doze at home, though the nearer you are the more often they peep.
fn Fluff.peep(self, mood: Mood) -> F32 {
  smoothstep(0, 0.2, sin(mood.time * 0.7 + @quirk * 600) + 0.5 - (mood.darling - @at).length() / 70)
}

// Every tuft has eyes, but the small ones would only be speckle unless they're seen from close up.
fn Fluff.eyes(self, mood: Mood) -> F32 {
  if sin(mood.time * 1.9 + @quirk * 300) > 0.985 { return 0 }
  small = @joy * smoothstep(0.19, 0.15, mood.pixel)
  max(max(@joy, @peep(mood)) * @boldness(), small)
}

pub fn Look.colour(self) -> Rgba {
  fuzz = sin(@at.y.atan2(@at.x) * 11 + @quirk * 50) * smoothstep(0.4, 0.1, @blur)
  roundness = 1.12 - @at.dot(shadow_fall) * 0.35 - @at.length_squared() * (0.35 - fuzz * 0.12)
  eye = vec2(@at.dot(@gaze) - 0.26, @at.cross(@gaze).abs() - 0.26)
  (@coat * roundness)
    .mix(rgb(1, 0.98, 0.92), cover(eye.length() - 0.23, @blur) * @eyes * @whites)
    .mix(rgb(0.01, 0.005, 0.01), cover((eye - vec2(0.07, 0)).length() - 0.135, @blur) * @eyes)
    .with_alpha(cover(@at.length() - 0.84 - fuzz * 0.08, @blur))
}
