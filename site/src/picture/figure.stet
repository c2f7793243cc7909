// You, from above, in pyjamas.
import math
import shading { Vec2, direction, mix, sin, smoothstep, vec2 }
import ../rules/game { Game, hug_length }
import ./camera { in_knots }
import ./paint { ease }
import ./piece { Material, Piece, disc, sausage }

pub const sock_wool = Material(:stripes, 0xffffff, accent: 0x5fe03a)
const pyjamas = Material(:stripes, 0xffe9f3, accent: 0xff8fc4)
const skin = Material(:smooth, 0xe8ac86)
const hair = Material(:cloth, 0x4a2a1c)

// The figure eases after the player, who only moves at each tick. `stride` is how far it has
// walked.
pub type Figure {
  pub readonly at: Vec2,
  pub readonly toe: Vec2,
  heading: F32 = 0,
  stride: F32 = 0,
  hurry: F32 = 0,
  size: F32 = 1,
}

pub fn Figure.new(game: Game) -> Figure {
  Figure { at: in_knots(game.player.at), toe: in_knots(game.player.toe) }
}

pub fn Figure.follow(edit self, game: Game, seconds: F32) {
  // You sink out of sight partway through a hug, and pop up again on your perch.
  is_buried = 0 < game.hug_left < hug_length * 2 / 3
  if @size < 0.05 {
    (@at, @toe) = (in_knots(game.player.at), in_knots(game.player.toe))
  }

  @size = mix(@size, if is_buried { 0 } else { 1 }, ease(if is_buried { 3 } else { 12 }, seconds))

  step = (in_knots(game.player.at) - @at) * ease(40, seconds)
  @at += step
  @toe = @toe.mix(in_knots(game.player.toe), ease(40, seconds))
  @stride = shading.modulo(@stride + step.length() * 0.3, math.tau)
  @hurry = mix(@hurry, if step.length() > seconds * 10 { 1 } else { 0 }, ease(14, seconds))

  wanted = if (@toe - @at).length() > 2 { @toe - @at } else { step }
  if wanted.length() > 0.05 {
    facing = direction(@heading)
    @heading += facing.cross(wanted).atan2(facing.dot(wanted)) * ease(18, seconds)
  }
}

// The parts are built facing right, around the origin.
pub fn Figure.pieces(self, game: Game, time: F32) -> List<Piece> {
  reach = (@toe - @at).length()
  swing = sin(@stride) * @hurry * 4.5
  dangle = smoothstep(3, 12, reach)
  left_foot = vec2(mix(4.6, 0, @hurry) - swing - dangle * 4, -2.4)
  right_foot = vec2(mix(4.6, 0, @hurry) + swing, 2.4).mix(vec2(reach, sin(time * 7) * 1.2), dangle)
  flail = if game.is_hugged() { sin(time * 22) * 4 } else { sin(time * 2.3) * (0.5 + dangle) }
  spread = if game.is_hugged() { 1 } else { dangle }

  parts = leg(-1, left_foot, has_sock: game.socks.size < 1)
    + leg(1, right_foot, has_sock: game.socks.size < 2)
    + arm(-1, swing + flail, spread)
    + arm(1, -swing - flail, spread)
    + head_and_shoulders(-dangle * 2)
  if @size < 0.05 { return [] }
  parts.map(part => part.scaled(@size).placed(@at, facing: direction(@heading)))
}

fn leg(side: F32, foot: Vec2, has_sock: Bool) -> List<Piece> {
  ankle = vec2(foot.x - 3.5, mix(foot.y, side * 2.2, 0.3))
  [
    sausage(ankle, foot + vec2(0.5, 0), 2, if has_sock { sock_wool } else { skin }, height: 1.5),
    sausage(vec2(-1, side * 2.4), ankle - vec2(1.5, 0), 2.4, pyjamas, height: 2),
  ]
}

fn arm(side: F32, swing: F32, spread: F32) -> List<Piece> {
  (shoulder, hand) =
    (vec2(-1.5, side * 5.5), vec2(2 + swing - spread * 6, side * (9 + spread * 4.5)))
  [
    disc(hand, 1.7, skin, height: 2.5),
    sausage(shoulder, shoulder.mix(hand, 0.7), 1.9, pyjamas, height: 2.5),
  ]
}

fn head_and_shoulders(lean: F32) -> List<Piece> {
  [
    sausage(vec2(lean - 1.5, -3.8), vec2(lean - 1.5, 3.8), 3.8, pyjamas, height: 3),
    sausage(vec2(lean - 0.6, -3.6), vec2(lean - 0.6, 3.6), 1.1, skin),
    disc(vec2(lean + 3.5, 0), 1, skin),
    disc(vec2(lean - 0.3, 0), 3.8, skin),
    disc(vec2(lean - 1.5, 0), 4, hair),
    disc(vec2(lean - 4.2, 0), 2.1, hair),
  ]
}
