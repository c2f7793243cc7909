// The floorboards, the kitchen's tiles, the walls and the sunlight.
import shading { Rgb, Vec2, abs, floor, fract, modulo, noise, rgb, sin, smoothstep, srgb, vec2 }
import ./paint { cover, outside_box }

pub const middle = vec2(226, 100)
const half_size = vec2(229, 103)
const wall_thickness: F32 = 6.5
const sill: F32 = 402

pub const outer_size = (half_size + wall_thickness) * 2

pub fn is_outdoors(at: Vec2) -> Bool { outside_box(at - middle, outer_size / 2) > 0 }

const pale_oak = srgb(0xe2bd8a)
const dark_oak = srgb(0xc4935e)
const brass = srgb(0xb98a34)
const white_tile = srgb(0xf3ecdc)
const green_tile = srgb(0x8fbfae)
const plaster = srgb(0xefe2cb)
const glass = srgb(0xa9d8ea)
const outdoors = srgb(0x241a2b)

pub fn colour_at(at: Vec2, pixel: F32) -> Rgb {
  beyond = outside_box(at - middle, half_size)
  ground = if at.x < sill { boards(at, pixel) } else { tiles(at, pixel) }
  strip = brass * (1.2 - 0.35 * (at.x - sill))
  indoors = ground.mix(strip, cover(abs(at.x - sill) - 1.6, pixel))
  indoors.mix(wall(at, beyond, pixel), cover(-beyond, pixel))
}

fn boards(at: Vec2, pixel: F32) -> Rgb {
  row = floor(at.y / 12)
  along = at.x / 110 + noise(vec2(row * 7, 3)) * 5
  plank = noise(vec2(floor(along) * 5, row * 3))
  rings = sin(noise(vec2(at.x * 0.018 + plank * 40, at.y * 0.16)) * 34)
  fibres = noise(vec2(at.x * 0.08, at.y * 1.6 + plank * 90))
  wood = pale_oak.mix(dark_oak, plank * 0.65 + rings * 0.11 + fibres * 0.3)
  joint = min((0.5 - abs(fract(at.y / 12) - 0.5)) * 12, (0.5 - abs(fract(along) - 0.5)) * 110)
  wood * (1 - 0.55 * cover(joint - 0.18, pixel))
}

fn tiles(at: Vec2, pixel: F32) -> Rgb {
  diagonal = vec2(at.x + at.y, at.x - at.y) / 22
  glaze = if modulo(floor(diagonal.x) + floor(diagonal.y), 2) < 1 { white_tile } else { green_tile }
  joint = (0.5 - (diagonal.map(fract) - 0.5).max_abs_component()) * 15
  glaze * (0.92 + 0.08 * noise(at * 0.2) - 0.25 * cover(joint - 0.2, pixel))
}

fn wall(at: Vec2, beyond: F32, pixel: F32) -> Rgb {
  painted = plaster * (if beyond < 1.5 { 0.55 } else { 0.92 })
  pane = outside_box(vec2(from_window(at.x), at.y + 6.8), vec2(32, 1.4))
  framed = painted.mix(plaster * 0.35, cover(pane - 0.5, pixel)).mix(glass, cover(pane, pixel))
  shaded = outdoors * (0.55 + 0.45 * smoothstep(6, 22, beyond))
  framed.mix(shaded, cover(wall_thickness - beyond, pixel))
}

// The top wall has three windows.
fn from_window(x: F32) -> F32 { min(abs(x - 200), abs(abs(x - 200) - 128)) }

// Everything in the picture is multiplied by this, which is what makes it look like one place.
pub fn light_at(at: Vec2, time: F32) -> Rgb {
  beyond = outside_box(at - middle, half_size)
  if beyond > 0 { return rgb(1, 1, 1) }

  pane = vec2(from_window(at.x - at.y * 0.56) - 16, abs(at.y - 46) - 20)
  leaves =
    smoothstep(0.15, 0.6, noise(at * 0.06 + vec2(sin(time * 0.6) * 0.3, sin(time * 0.37) * 0.2)))
  sun = cover(outside_box(pane, vec2(14.5, 18.5)), 2 + at.y * 0.04) * (0.55 + 0.45 * leaves)
  daylight = 1.04 - 0.16 * ((at - middle) / half_size).length_squared()
  (rgb(1, 0.97, 0.97) * daylight + rgb(0.5, 0.42, 0.24) * sun)
    * (1 - 0.4 * smoothstep(-7, 1, beyond))
}
