// What each perch looks like. None of it is red, blue or gold, so it can't be taken for carpet.
import shading { Vec2, vec2 }
import ../rules/perch { Kind, Perch }
import ./camera { in_knots }
import ./piece { Material, Piece, disc, sausage, slab }

const velvet = Material(:cloth, 0x2f8a70)
const dark_velvet = Material(:cloth, 0x226b58)
const tweed = Material(:cloth, 0xa996d0)
const linen = Material(:cloth, 0xf4ead6)
const walnut = Material(:wood, 0x8a5a38, accent: 0x4f2f1d)
const leather = Material(:cloth, 0x6b4028)
pub const steel = Material(:smooth, 0xc9d0d2)
pub const iron = Material(:smooth, 0x33343a)
const china = Material(:smooth, 0xffffff)
const tea = Material(:smooth, 0x8c4f22)
const leaf = Material(:smooth, 0x58a548)

const middle = vec2(0, 0)

pub fn pieces_of(perch: Perch) -> List<Piece> {
  pieces = match perch.kind {
    :sofa => sofa()
    :footstool => footstool()
    :pouf => pouf()
    :table => coffee_table()
    :armchair => armchair()
    :cushion => cushion()
    :books => books()
    :trunk => trunk()
    :kitchen => kitchen()
  }

  pieces.map(piece => piece.placed(in_knots(perch.centre)))
}

// This comes from the rules, so that what you see is just what you can stand on.
pub fn outline(kind: Kind, material: Material, height: F32 = 5, spread: F32 = 0) -> Piece {
  margin = F32(kind.margin) + spread
  slab(
    middle,
    vec2(F32(kind.half_width), F32(kind.half_height)) + margin,
    margin,
    material,
    height: height,
  )
}

fn sofa() -> List<Piece> {
  seats = List.filled_by(3, seat => slab(vec2(4.5, F32(seat - 1) * 28), vec2(17, 14), 4, velvet))
  [outline(:sofa, dark_velvet, height: 6)] + seats + [
    sausage(vec2(-14, -46.5), vec2(14, -46.5), 5.3, velvet, height: 2),
    sausage(vec2(-14, 46.5), vec2(14, 46.5), 5.3, velvet, height: 2),
    slab(vec2(-15.5, 0), vec2(6.5, 50), 6.5, Material(:buttoned, 0x2f8a70), height: 3),
    slab(
      vec2(-3, -32),
      vec2(7.5, 7.5),
      3.5,
      Material(:gingham, 0xf4ead6, accent: 0x8d6aa8),
      height: 2,
      turn: 0.5,
    ),
    slab(vec2(-3, 33), vec2(7, 7), 3.5, linen, height: 2, turn: -0.3),
  ]
}

fn footstool() -> List<Piece> {
  [outline(:footstool, walnut).flat(), disc(middle, 15.3, Material(:buttoned, 0x7cc49a))]
}

fn pouf() -> List<Piece> {
  [
    outline(:pouf, Material(:knit, 0xf2ece0, accent: 0xa89e92)),
    disc(middle, 2.4, walnut, height: 0.3),
  ]
}

fn coffee_table() -> List<Piece> {
  [
    outline(:table, walnut).flat(),
    slab(
      vec2(-14, 3),
      vec2(5.5, 7.5),
      0.5,
      Material(:stripes, 0xf4efe4, accent: 0xc9c5bd),
      height: 0.3,
      turn: 0.3,
    ),
  ] + teacup(vec2(16, -5))
}

fn teacup(at: Vec2) -> List<Piece> {
  [
    disc(at, 5, china, height: 0.6).flat(),
    sausage(at, at + vec2(4, 2), 0.7, china),
    disc(at, 3.2, china).flat(),
    disc(at, 2.4, tea, height: 0).flat(),
  ]
}

fn armchair() -> List<Piece> {
  [
    outline(:armchair, Material(:cloth, 0x7a68a3), height: 6),
    slab(vec2(0, 4.5), vec2(13, 16), 4, tweed),
    sausage(vec2(-16.5, -12), vec2(-16.5, 14), 4.5, tweed, height: 2),
    sausage(vec2(16.5, -12), vec2(16.5, 14), 4.5, tweed, height: 2),
    sausage(vec2(-14, -15), vec2(14, -15), 6, Material(:buttoned, 0xa996d0), height: 3),
  ]
}

fn cushion() -> List<Piece> {
  [
    outline(:cushion, Material(:gingham, 0xfaf6e8, accent: 0x3f9a62), height: 3),
    disc(middle, 1.6, dark_velvet, height: 0.3),
  ]
}

fn books() -> List<Piece> {
  [
    outline(:books, Material(:cloth, 0x5b3a6e), height: 4),
    slab(vec2(0.5, 0), vec2(10.5, 13), 0.6, linen, turn: 0.14),
    slab(vec2(-0.3, -0.6), vec2(10.4, 13), 1, Material(:cloth, 0x3e9c94), height: 0.2, turn: 0.14),
    slab(vec2(0.6, 0.6), vec2(8, 11), 0.6, linen, turn: -0.18),
    slab(middle, vec2(8, 11), 1, Material(:cloth, 0x86b04e), height: 0.2, turn: -0.18),
    slab(middle, vec2(6, 9), 1, Material(:ring, 0xfff6dc), height: 0, turn: -0.18),
  ]
}

fn trunk() -> List<Piece> {
  [
    outline(:trunk, leather),
    slab(middle, vec2(21.3, 12.3), 2, Material(:cloth, 0x7f9c6a), height: 0.2),
    slab(vec2(-12, 0), vec2(1.8, 14), 0.6, leather, height: 0.4),
    slab(vec2(12, 0), vec2(1.8, 14), 0.6, leather, height: 0.4),
    slab(vec2(0, 12), vec2(2.6, 2), 0.8, steel, height: 0.4),
    slab(vec2(-3, -4), vec2(4.5, 3), 0.5, linen, height: 0, turn: -0.3),
    disc(vec2(4, 3), 3.2, tweed, height: 0).flat(),
  ]
}

// These are measured from the middle of the kitchen.
const stove_at = vec2(21.5, -58)
pub const front_burner = stove_at + vec2(0, 7.5)

fn kitchen() -> List<Piece> {
  counter = slab(vec2(22, 0), vec2(8, 103), 1, walnut, height: 4)
  [counter] + stove(stove_at) + sink(vec2(22, 42)) + teacup(vec2(21, -12)) + fern(vec2(20, 88))
}

fn stove(at: Vec2) -> List<Piece> {
  [
    slab(at, vec2(8.5, 16), 1.5, china),
    disc(at + vec2(0, -7.5), 5.2, iron, height: 0.3).flat(),
    disc(at + vec2(0, -7.5), 2.8, Material(:ring, 0x8a8d94), height: 0).flat(),
  ]
}

fn sink(at: Vec2) -> List<Piece> {
  [
    slab(at, vec2(7, 14), 2, china, height: 0.4),
    slab(at - vec2(0.7, 0), vec2(5, 12.3), 3, Material(:cloth, 0xb5dcdc), height: 0).flat(),
    sausage(at, at + vec2(6, 0), 1, steel, height: 2),
  ]
}

fn fern(at: Vec2) -> List<Piece> {
  List.filled_by(
    17,
    turn => sausage(
      at,
      at + shading.direction(F32(turn) * 2.4) * (10 - F32(turn) * 0.4),
      1.7,
      leaf,
    ),
  )
}
