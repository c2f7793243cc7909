// The ornaments that every weave is made of. Each takes a place in knots from its own centre, and
// gives the yarn there, or none outside it.
import shading { Vec2, abs, cos, floor, modulo, random, vec2 }
import ../rules/tuft { Colour, Yarn }

pub const bronze = Yarn { colour: :gold, shade: :dark }
pub const gold = Yarn { colour: :gold }
pub const cream = Yarn { colour: :gold, shade: :light }

// One colour in its three shades.
pub data Dye { dark: Yarn, middle: Yarn, light: Yarn }

pub fn Dye.new(colour: Colour) -> Dye {
  Dye { dark: Yarn { colour, shade: :dark }, middle: Yarn { colour }, light: Yarn { colour, shade: :light } }
}

// A motif is mostly `main`, and is picked out in `trim` and in gold.
pub data Scheme { main: Dye, trim: Dye }

pub fn Scheme.swapped(self) -> Scheme { Scheme { main: @trim, trim: @main } }

// The place within a tile that repeats, with one tile centred on the origin.
pub fn tile(at: Vec2, size: Vec2) -> Vec2 {
  vec2(modulo(at.x + size.x / 2, size.x), modulo(at.y + size.y / 2, size.y)) - size / 2
}

// This runs from 0 between two petals to 1 at the tip of one.
fn petal(at: Vec2, petals: F32) -> F32 { abs(cos(at.y.atan2(at.x) * petals / 2)) }

pub fn flower(at: Vec2, radius: F32, petals: F32, dye: Dye) -> Yarn? {
  out = at.length() / radius
  if out > 0.62 + 0.38 * petal(at, petals) { return none }
  if out < 0.22 { cream } else if out < 0.45 { dye.dark } else { dye.light }
}

pub fn medallion(at: Vec2, radius: F32, lobes: F32, scheme: Scheme) -> Yarn? {
  rim = radius * (0.86 + 0.14 * petal(at, lobes * 2)) - at.length()
  star = radius * (0.66 - 0.2 * petal(at, lobes)) - at.length()
  heart = radius * (0.24 + 0.1 * petal(at, lobes)) - at.length()
  if rim < 0 { return none }
  if rim < 1.8 or abs(star) < 1.2 or abs(heart) < 0.9 { return gold }
  if heart > 0 { return flower(at, radius * 0.2, 8, scheme.main) else scheme.main.dark }
  if star > 0 { return if 3 < star < 4.6 { scheme.trim.light } else { scheme.trim.middle } }

  is_bud = vec2((1 - petal(at, lobes)) * 0.8, at.length() / radius - 0.68).length() < 0.09
  if is_bud { cream } else if rim < radius * 0.14 { scheme.main.middle } else { scheme.main.dark }
}

// An octagon that's filled with a random ornament, which is mirrored eight ways.
pub fn gul(at: Vec2, radius: F32, seed: Int, scheme: Scheme) -> Yarn? {
  (long, short) = (max(abs(at.x), abs(at.y)), min(abs(at.x), abs(at.y)))
  rim = radius - max(long, (long + short) * 0.7)
  if rim < 0 { return none }
  if rim < 1.6 or abs(rim - radius * 0.55) < 0.7 { return gold }
  if rim < 4 { return scheme.main.dark }

  dye = if rim < radius * 0.55 { scheme.main } else { scheme.trim }
  pick = random(seed + (floor(long / 2.5) * 31 + floor(short / 2.5)).to_int_clamped(0, 9999))
  if pick < 0.16 { cream } else if pick < 0.36 { dye.light } else { dye.middle }
}

// A diamond with stepped sides, in bands from its rim to its heart.
pub fn lozenge(at: Vec2, radius: F32, scheme: Scheme) -> Yarn? {
  Scheme { main, trim } = scheme
  bands = [gold, main.dark, main.middle, main.middle, main.light, main.dark, cream, trim.middle, trim.dark]
  steps_in = floor(radius / 4) - floor(abs(at.x) / 3) - floor(abs(at.y) / 4)
  if steps_in < 0 { none } else { bands[steps_in.to_int_clamped(0, 999) % bands.size] }
}
