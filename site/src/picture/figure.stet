// You, from above, in pyjamas.
import math
import shading { Vec2, direction, mix, sin, smoothstep, vec2 }
import ../rules/game { Game, hug_length }
import ../rules/player { Player }
import ./camera { in_knots }
import ./paint { ease }
import ./piece { Material, Piece, disc, sausage }

pub const sock_wool = Material(:stripes, 0xffffff, accent: 0x5fe03a)
const pyjamas = Material(:stripes, 0xffe9f3, accent: 0xff8fc4)
const skin = Material(:smooth, 0xe8ac86)
const hair = Material(:cloth, 0x4a2a1c)

// The player only moves at each tick, so the figure glides from `before` to `now`, as the tufts do.
// `stride` is the angle that its legs have reached in their cycle.
pub type Figure {
  pub readonly at: Vec2,
  pub readonly toe: Vec2,
  before: Player,
  now: Player,
  heading: F32 = 0,
  stride: F32 = 0,
  hurry: F32 = 0,
  size: F32 = 1,
}

pub fn Figure.new(player: Player) -> Figure {
  Figure { at: in_knots(player.at), toe: in_knots(player.toe), before: player, now: player }
}

pub fn Figure.track(edit self, player: Player) { @before = replace(edit @now, player) }

pub fn Figure.animate(edit self, game: Game, between: F32, seconds: F32) {
  // You sink out of sight partway through a hug, and pop up again on your perch.
  is_buried = 0 < game.hug_left < hug_length * 2 / 3
  @size = if is_buried { mix(@size, 0, ease(3, seconds)) } else { mix(@size, 1, ease(8, seconds)) }

  step = in_knots(@before.at).mix(in_knots(@now.at), between) - @at
  @toe = in_knots(@before.toe).mix(in_knots(@now.toe), between)
  @walk(step, seconds)
}

fn Figure.walk(edit self, step: Vec2, seconds: F32) {
  @at += step
  @stride = shading.modulo(@stride + step.length() * 0.3, math.tau)
  @hurry = mix(@hurry, if step.length() > seconds * 10 { 1 } else { 0 }, ease(14, seconds))

  wanted = if (@toe - @at).length() > 2 { @toe - @at } else { step }
  if wanted.length() > 0.05 {
    facing = direction(@heading)
    @heading += facing.cross(wanted).atan2(facing.dot(wanted)) * ease(18, seconds)
  }
}

// The parts are built facing right, around the origin.
pub fn Figure.pieces(self, game: Game, time: F32) -> List<Piece> {
  reach = (@toe - @at).length()
  swing = sin(@stride) * @hurry * 4.5
  dangle = smoothstep(3, 12, reach)
  left_foot = vec2(mix(4.6, 0, @hurry) - swing - dangle * 4, -2.4)
  right_foot = vec2(mix(4.6, 0, @hurry) + swing, 2.4).mix(vec2(reach, sin(time * 7) * 1.2), dangle)
  flail = if game.is_hugged() { sin(time * 22) * 4 } else { sin(time * 2.3) * (0.5 + dangle) }
  spread = if game.is_hugged() { 1 } else { dangle }

  parts = leg(-1, left_foot, has_sock: game.socks_on() >= 2)
    + leg(1, right_foot, has_sock: game.socks_on() >= 1)
    + arm(-1, swing + flail, spread)
    + arm(1, -swing - flail, spread)
    + head_and_shoulders(-dangle * 2)
  if @size < 0.05 { return [] }
  parts.map(part => part.scaled(@size).placed(@at, facing: direction(@heading)))
}

fn leg(side: F32, foot: Vec2, has_sock: Bool) -> List<Piece> {
  ankle = vec2(foot.x - 3.5, mix(foot.y, side * 2.2, 0.3))
  [
    sausage(ankle, foot + vec2(0.5, 0), 2, if has_sock { sock_wool } else { skin }, height: 1.5),
    sausage(vec2(-1, side * 2.4), ankle - vec2(1.5, 0), 2.4, pyjamas, height: 2),
  ]
}

fn arm(side: F32, swing: F32, spread: F32) -> List<Piece> {
  (shoulder, hand) =
    (vec2(-1.5, side * 5.5), vec2(2 + swing - spread * 6, side * (9 + spread * 4.5)))
  [
    disc(hand, 1.7, skin, height: 2.5),
    sausage(shoulder, shoulder.mix(hand, 0.7), 1.9, pyjamas, height: 2.5),
  ]
}

fn head_and_shoulders(lean: F32) -> List<Piece> {
  [
    sausage(vec2(lean - 1.5, -3.8), vec2(lean - 1.5, 3.8), 3.8, pyjamas, height: 3),
    sausage(vec2(lean - 0.6, -3.6), vec2(lean - 0.6, 3.6), 1.1, skin),
    disc(vec2(lean + 3.5, 0), 1, skin),
    disc(vec2(lean - 0.3, 0), 3.8, skin),
    disc(vec2(lean - 1.5, 0), 4, hair),
    disc(vec2(lean - 4.2, 0), 2.1, hair),
  ]
}
