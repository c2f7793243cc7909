// Chalk marks that help you plan: the line that a dash would take, and where it would end.
import shading { Vec2, modulo, sin, vec2 }
import ../rules/game { Game }
import ./camera { in_knots }
import ./furniture { outline }
import ./piece { Material, Piece, disc }

const chalk = Material(:smooth, 0xffffff)
const chalk_line = Material(:ring, 0xffffff)
const dot_spacing: F32 = 5

// Where to dangle a foot from each of the first room's perches. The room's own checked places lie
// at the very edge of what's safe, so these are farther round, and clear of the marbles.
const targets = [vec2(14, 185), vec2(68, 131), vec2(146, 144), vec2(235, 113), vec2(310, 52)]

// In the lesson, a target marks a safe place to dangle a foot.
pub fn pieces_of(game: Game, time: F32, is_lesson: Bool) -> List<Piece> {
  next = game.room.perches.get(game.player.perch + 1) else return []
  if game.is_hugged() or game.player.is_on_floor { return [] }

  var marks = dots(in_knots(game.player.at), in_knots(next.core_near(game.player.at)), time)
  if next.kind != :kitchen {
    marks.push(
      outline(next.kind, chalk_line, height: 0.6, spread: 2.4 + sin(time * 4) * 0.7)
        .placed(in_knots(next.centre))
    )
  }

  if is_lesson and not game.player.is_dangling() {
    aim = targets[game.player.perch]
    marks.extend([
      disc(aim, 8 + sin(time * 4), chalk_line),
      disc(aim, 5, chalk_line),
      disc(aim, 2, chalk),
    ])
  }

  marks.map(mark => Piece { ..mark, plumpness: 0.05 })
}

fn dots(from: Vec2, to: Vec2, time: F32) -> List<Piece> {
  forward = (to - from).normalize_or_zero()
  count = ((to - from).length() / dot_spacing).to_int_clamped(0, 100)
  List.filled_by(count, dot => {
    disc(
      from + forward * (F32(dot) * dot_spacing + modulo(time * 6, dot_spacing)),
      0.9,
      chalk,
      height: 0.6,
    )
  })
}
