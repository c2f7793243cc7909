// Hearts float up from whatever the carpet is hugging.
import math { tau }
import shading { Vec2, direction, random, sin, smoothstep, vec2 }
import ../rules/game { Game }
import ./camera { in_knots }
import ./piece { Material, Piece, slab }

const lifetime: F32 = 1.4
const blush = Material(:heart, 0xff5fd0)

data Heart { from: Vec2, drift: Vec2, size: F32, age: F32 = 0 }

// `due` is how many are waiting to be let go.
pub type Hearts { floating: List<Heart>, count: Int = 0, due: F32 = 0 }

pub fn Hearts.new() -> Hearts { Hearts { floating: [] } }

pub fn Hearts.animate(edit self, game: Game, seconds: F32) {
  for edit heart in @floating { heart.age += seconds }
  @floating.retain(heart => heart.age < lifetime)

  darling = game.lures().first().map(in_knots) else return
  @due += seconds * (if game.is_hugged() { 14 } else { 3 })
  while @due >= 1 {
    @due -= 1
    @let_go(if game.is_hugged() { in_knots(game.player.at) } else { darling })
  }
}

// They start from the heap's shoulders, so that they don't hide what's in its middle.
fn Hearts.let_go(edit self, middle: Vec2) {
  @count += 1
  outward = direction(random(@count) * tau)
  @floating.push(Heart {
    from: middle + outward * 15,
    drift: outward * 17,
    size: 2.2 + 1.8 * random(-@count),
  })
}

// `upright` is the direction in the picture that's to the viewer's right.
pub fn Hearts.pieces(self, upright: Vec2) -> List<Piece> {
  @floating.map(heart => {
    size = heart.size * (0.05 + smoothstep(0, 0.25, heart.age))
    shape = slab(
      Vec2.zero(),
      vec2(size, size),
      size * 0.3,
      blush,
      height: 1.5,
      turn: sin(heart.age * 5 + heart.size * 9) * 0.3,
    )
    opacity = smoothstep(lifetime, lifetime * 0.7, heart.age)
    Piece { ..shape.placed(heart.from + heart.drift * heart.age, facing: upright), opacity }
  })
}
