// The ornaments that every weave is made of. Each takes a place in knots from its own centre, and
// gives the yarn there, or none outside it.
import math { tau }
import shading { Vec2, abs, cos, direction, floor, modulo, random, vec2 }
import ../rules/tuft { Colour, Yarn }

pub const bronze = Yarn { colour: :gold, shade: :dark }
pub const gold = Yarn { colour: :gold }
pub const cream = Yarn { colour: :gold, shade: :light }

// One colour in its three shades.
pub data Dye { dark: Yarn, middle: Yarn, light: Yarn }

pub fn Dye.new(colour: Colour) -> Dye {
  Dye {
    dark: Yarn { colour, shade: :dark },
    middle: Yarn { colour },
    light: Yarn { colour, shade: :light },
  }
}

// A motif is mostly `main`, and is picked out in `trim` and in gold.
pub data Scheme { main: Dye, trim: Dye }

pub fn Scheme.swapped(self) -> Scheme { Scheme { main: @trim, trim: @main } }

// The place within a tile that repeats, with one tile centred on the origin.
pub fn tile(at: Vec2, size: Vec2) -> Vec2 {
  vec2(modulo(at.x + size.x / 2, size.x), modulo(at.y + size.y / 2, size.y)) - size / 2
}

// This runs from 0 between two petals to 1 at the tip of one.
fn petal(at: Vec2, petals: F32) -> F32 { abs(cos(at.y.atan2(at.x) * petals / 2)) }

pub fn flower(at: Vec2, radius: F32, petals: F32, dye: Dye) -> Yarn? {
  out = at.length() / radius
  if out > 0.62 + 0.38 * petal(at, petals) { return none }
  if out < 0.22 { cream } else if out < 0.45 { dye.dark } else { dye.light }
}

// The place within a slice of a circle, measured from the point that's `radius` along its middle.
fn in_ring(at: Vec2, slices: F32, radius: F32, turn: F32 = 0) -> Vec2 {
  slice = tau / slices
  angle = modulo(at.y.atan2(at.x) + slice * (turn + 0.5), slice) - slice / 2
  direction(angle) * at.length() - vec2(radius, 0)
}

// A scalloped disc, around a star, around a rose.
pub fn medallion(at: Vec2, radius: F32, lobes: F32, scheme: Scheme) -> Yarn? {
  if at.length() > radius { return none }
  Scheme { main, trim } = scheme
  rim = radius * (0.88 + 0.12 * petal(at, lobes * 2)) - at.length()
  star = radius * (0.7 - 0.2 * petal(at, lobes)) - at.length()
  rose = radius * (0.22 + 0.1 * petal(at, lobes)) - at.length()
  if rim < 0 { return none }
  if rim < 1.6 or abs(star) < 1 or abs(rose) < 0.8 { return gold }
  if rose > 0 { return flower(at, radius * 0.19, 8, main) else main.dark }
  if star > 0 {
    leaf = (in_ring(at, lobes, radius * 0.43, turn: 0.5) * vec2(1, 2.2)).length() / radius
    return if leaf < 0.05 {
      cream
    } else if leaf < 0.11 {
      main.dark
    } else if star < 3.4 {
      trim.dark
    } else {
      trim.middle
    }
  }

  is_pearl = in_ring(at, lobes * 2, radius * 0.9).length() < radius * 0.026
  is_tendril = abs(in_ring(at, lobes, radius * 0.67).length() - radius * 0.15) < 0.6
  if flower(in_ring(at, lobes, radius * 0.67), radius * 0.105, 6, trim) is some(yarn) {
    return yarn
  }

  if is_pearl {
    cream
  } else if is_tendril {
    main.light
  } else if rim < radius * 0.15 {
    main.middle
  } else {
    main.dark
  }
}

// An octagon that's filled with a random ornament, which is mirrored eight ways.
pub fn gul(at: Vec2, radius: F32, seed: Int, scheme: Scheme) -> Yarn? {
  (long, short) = (max(abs(at.x), abs(at.y)), min(abs(at.x), abs(at.y)))
  rim = radius - max(long, (long + short) * 0.7)
  if rim < 0 { return none }
  if rim < 1.6 or abs(rim - radius * 0.55) < 0.7 { return gold }
  if rim < 4 { return scheme.main.dark }

  dye = if rim < radius * 0.55 { scheme.main } else { scheme.trim }
  pick = random(seed + (floor(long / 2.5) * 31 + floor(short / 2.5)).to_int_clamped(0, 9999))
  if pick < 0.16 { cream } else if pick < 0.36 { dye.light } else { dye.middle }
}

// A diamond with stepped sides, in bands from its rim to its heart.
pub fn lozenge(at: Vec2, radius: F32, scheme: Scheme) -> Yarn? {
  Scheme { main, trim } = scheme
  bands = [
    gold,
    main.dark,
    main.middle,
    main.middle,
    main.light,
    main.dark,
    cream,
    trim.middle,
    trim.dark,
  ]
  steps_in = floor(radius / 4) - floor(abs(at.x) / 3) - floor(abs(at.y) / 4)
  if steps_in < 0 { none } else { bands[steps_in.to_int_clamped(0, 999) % bands.size] }
}
