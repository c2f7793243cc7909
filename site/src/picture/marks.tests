import math
import shading { direction, vec2 }
import ../guide
import ../playing
import ../rules/floor { Point, knot }
import ../visit { Visit }

// Presses this far from the middle of the target, waits until the carpet is still, and dashes.
fn follow_lesson(edit visit: Visit, miss: Vec2) {
  bullseye = pieces_of(visit.game, 0, is_lesson: true).last() else panic("there's a target")
  at = (bullseye.at + miss) * F32(knot)
  pressed = Point.nearest(at.x.to_int_clamped(), at.y.to_int_clamped())
  visit.hear(:press(pressed))
  while not guide.is_ready(visit.game, pressed) and visit.game.hugs == 0 { visit.tick() }
  playing.dash(edit visit)
}

test "a press on the inner ring of the footstool's target clears the way to the trunk" {
  set_time_limit(2m)
  var visit = Visit(1)
  follow_lesson(edit visit, vec2(0, 0))
  follow_lesson(edit visit, vec2(5, 0))
  expect visit.game.hugs == 0 and visit.game.player.perch == 2
}

// The target's outer ring swells to nine knots.
test "a press on the middle or anywhere round the rim of each of the lesson's targets clears the way" {
  set_time_limit(20m)
  var visit = Visit(1), hugged_at = List<(Int, Int)>()
  for from in 0..visit.game.room.hops.size {
    for turn in 0..8 {
      var careless = copy visit
      follow_lesson(edit careless, direction(F32(turn) * math.tau / 8) * 9)
      if careless.game.player.perch != from + 1 { hugged_at.push((from, turn)) }
    }

    follow_lesson(edit visit, Vec2.zero())
  }

  expect hugged_at == [] and visit.game.has_arrived()
}
