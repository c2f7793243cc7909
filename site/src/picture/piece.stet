// Furniture, socks and people are all built from pieces: soft, rounded boxes that cast a shadow.
import gpu
import graphics { RenderPass }
import shading {
  Quad, Rgb, Rgba, Vec2, abs, direction, noise, saturate, sin, smoothstep, srgb, vec2,
}
import ./paint { cover, outside_box, outside_heart, shadow_fall }

// The last two also cut a shape out of the box.
pub type Surface = smooth | cloth | stripes | gingham | wood | knit | buttoned | ring | heart

pub data Material { surface: Surface, colour: Rgb, accent: Rgb }

pub fn Material.new(surface: Surface, colour: u32, accent: u32? = none) -> Material {
  Material { surface, colour: srgb(colour), accent: accent.map(srgb) else (srgb(colour) * 0.5) }
}

// `height` is how far it stands above what's under it, and `plumpness` how far in its edges curve.
pub data Piece {
  at: Vec2,
  half_size: Vec2,
  material: Material,
  rounding: F32,
  facing: Vec2 = vec2(1, 0),
  height: F32 = 1,
  plumpness: F32,
  opacity: F32 = 1,
}

pub fn slab(
  at: Vec2,
  half_size: Vec2,
  rounding: F32,
  material: Material,
  height: F32 = 1,
  turn: F32 = 0,
) -> Piece {
  Piece {
    at,
    half_size,
    material,
    rounding,
    facing: direction(turn),
    height,
    plumpness: min(rounding, 7),
  }
}

pub fn disc(at: Vec2, radius: F32, material: Material, height: F32 = 1) -> Piece {
  slab(at, vec2(radius, radius), radius, material, height: height)
}

pub fn sausage(from: Vec2, to: Vec2, radius: F32, material: Material, height: F32 = 1) -> Piece {
  (along, middle) = (to - from, from.mix(to, 0.5))
  slab(
    middle,
    vec2(along.length() / 2 + radius, radius),
    radius,
    material,
    height: height,
    turn: along.y.atan2(along.x),
  )
}

pub fn Piece.flat(self) -> Piece { Piece { ..self, plumpness: 0.8 } }

pub fn Piece.scaled(self, scale: F32) -> Piece {
  Piece { ..self, at: @at * scale, half_size: @half_size * scale, rounding: @rounding * scale }
}

// Moves a piece that was built around the origin.
pub fn Piece.placed(self, at: Vec2, facing: Vec2 = vec2(1, 0)) -> Piece {
  Piece { ..self, at: at + @at.rotate(facing), facing: @facing.rotate(facing) }
}

pub fn draw(edit pass: RenderPass, pieces: gpu.Buffer<Piece>, pixel_width: F32) {
  pass.draw_quads(
    pieces,
    :premultiplied,
    piece => piece.quad(),
    (pixel, piece) => piece.colour_at(pixel.position_2d(), pixel_width),
  )
}

fn Piece.quad(self) -> Quad {
  size = @half_size + @height * 1.8 + 1.5
  Quad { center: @at, across: @facing * size.x, down: @facing.perpendicular() * size.y }
}

fn Piece.local(self, at: Vec2) -> Vec2 { (at - @at).rotate(vec2(@facing.x, -@facing.y)) }

fn Piece.outside(self, at: Vec2) -> F32 {
  edge = outside_box(@local(at), @half_size, @rounding)
  match @material.surface {
    :ring => abs(edge) - 0.45
    :heart => outside_heart(@local(at) / @half_size) * @half_size.x
    else => edge
  }
}

fn Piece.bulge(self, at: Vec2) -> F32 { 1 - saturate(1 + @outside(at) / @plumpness).powi(2) }

fn Piece.colour_at(self, at: Vec2, pixel: F32) -> Rgba {
  sunward = (@bulge(at + shadow_fall * 0.2) - @bulge(at - shadow_fall * 0.2)) * @plumpness
  lit = @material.colour_at(@local(at), pixel) * (0.62 + 0.38 * @bulge(at) + sunward * 0.5)
  body = cover(@outside(at), pixel)
  shadow =
    smoothstep(0, 1, cover(@outside(at - shadow_fall * @height * 0.7), @height * 1.7 + 1)) * 0.8
  (lit * body).with_alpha(body + (1 - body) * shadow) * @opacity
}

fn Material.colour_at(self, at: Vec2, pixel: F32) -> Rgb {
  accent: F32 = match @surface {
    :smooth | :ring | :heart => 0
    :cloth => noise(at * 2) * 0.25 + noise(at * 0.15) * 0.35
    :stripes => stripe(at.x * 2.6, pixel * 2.6)
    :gingham => (stripe(at.x, pixel) + stripe(at.y, pixel)) / 2
    :wood => 0.4 + 0.25 * sin(noise(at * vec2(0.04, 0.22)) * 30) + 0.3 * noise(at * vec2(0.1, 2))
    :knit => knit(at)
    :buttoned => buttoned(at)
  }

  @colour.mix(@accent, accent)
}

fn stripe(along: F32, blur: F32) -> F32 { cover(sin(along), blur) }

// Ribs of chevrons run out from the middle.
fn knit(at: Vec2) -> F32 {
  rib = abs(sin(at.y.atan2(at.x) * 9))
  smoothstep(0.45, 0, rib) * 0.7 + smoothstep(0.2, 1, sin(at.length() * 2.6 + rib * 3)) * 0.45
}

// Creases run between buttons that are set in diamonds.
fn buttoned(at: Vec2) -> F32 {
  crease = (vec2(at.x + at.y, at.x - at.y) * 0.28).map(sin).abs()
  smoothstep(0.5, 0, min(crease.x, crease.y)) * 0.7 + smoothstep(0.42, 0.3, crease.length())
}
