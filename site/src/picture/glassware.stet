// The marbles, which lie on the boards and so only show when the carpet is away.
import shading { sin, vec2 }
import ../rules/marbles { Marble }
import ./camera { in_knots }
import ./piece { Material, Piece, disc }

const glass = Material(:stripes, 0x12d98a, accent: 0x9dffd6)
const pearl = Material(:stripes, 0x8d6aa8, accent: 0xe9dcff)
const glint = Material(:smooth, 0xffffff)
const halo = Material(:ring, 0xd8fff0)

// One that's in the scrapbook already is pearly, and has no halo to beckon you.
pub fn pieces_of(marble: Marble, is_collected: Bool, time: F32) -> List<Piece> {
  if marble.whereabouts != :lying { return [] }
  at = in_knots(marble.at)
  ball = [
    Piece {
      ..disc(at, 3.4, if is_collected { pearl } else { glass }, height: 2),
      facing: vec2(0.8, 0.6),
    },
    disc(at - vec2(1, 1.4), 0.8, glint, height: 0),
  ]

  if is_collected { return ball }
  [Piece { ..disc(at, 6 + sin(time * 4) * 0.6, halo, height: 0), plumpness: 0.05 }] + ball
}
