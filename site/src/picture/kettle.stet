// The kettle on the stove. It steams harder as the clock runs, and rattles once it has boiled.
import shading { Vec2, direction, fract, random, sin, smoothstep, vec2 }
import ../rules/game { Game }
import ../rules/perch { kitchen }
import ../rules/race { Race, boiling_time }
import ./camera { in_knots }
import ./furniture { front_burner, iron, steel }
import ./piece { Material, Piece, disc, sausage }

const steam = Material(:smooth, 0xffffff)
const flame = Material(:smooth, 0xff4a1a)
const spout = vec2(-7, 3.5)

// This runs from 0 on a clock that hasn't started to 1 when the kettle boils.
pub fn heat_of(race: Race, game: Game) -> F32 { F32(race.ticks) / F32(boiling_time(game.room)) }

pub fn pieces(heat: F32, time: F32) -> List<Piece> {
  is_boiling = heat >= 1
  rattle = if is_boiling { vec2(sin(time * 31), sin(time * 43)) * 0.5 } else { Vec2.zero() }
  body = [
    sausage(rattle, rattle + spout, 1.1, steel, height: 2),
    disc(rattle, 5.4, steel, height: 2),
    sausage(rattle * 2 + vec2(-3, 1.5), rattle * 2 + vec2(3, -1.5), 0.9, iron),
  ]

  all = if is_boiling {
    flames(time) + body + plume(26, 1.7, time * 1.5)
  } else {
    body + plume((heat * 12).to_int_clamped(0, 12), 0.35 + heat * 0.65, time * 0.6)
  }

  all.map(piece => piece.placed(in_knots(kitchen.centre) + front_burner))
}

fn flames(time: F32) -> List<Piece> {
  List.filled_by(12, turn => {
    tip = direction(F32(turn) * 0.524) * (7.6 + sin(time * 17 + F32(turn) * 2) * 0.7)
    sausage(Vec2.zero(), tip, 1.3, flame, height: 0).flat()
  })
}

// The puffs stay over the tiles, so that they never hide a tuft.
fn plume(puffs: Int, force: F32, time: F32) -> List<Piece> {
  List.filled_by(puffs, number => {
    age = fract(time + F32(number) * 0.618)
    drift = vec2(-15, 12 + (random(number) - 0.5) * 26) * (age * force)
    puff = disc(spout + drift, 0.8 + age * force * 4.5, steam, height: 1.5)
    Piece { ..puff, plumpness: 1.6, opacity: smoothstep(1, 0.45, age) * 0.85 }
  })
}
