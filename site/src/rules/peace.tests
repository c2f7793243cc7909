import ./floor { Point, knot }
import ./furnishing
import ./loom
import ./tuft { Colour, Yarn, tuft_count }

test "a game that's left in a hug, with a warm spot and both socks in the air, mends its carpet" {
  set_time_limit(2m)
  carpet = loom.weave(List.filled_by(tuft_count, n => Yarn { colour: Colour.all[n % 3] }))
  var game = Game(furnishing.furnish(1), carpet)
  heap = Point { x: 70 * knot, y: 116 * knot }
  for _ in 0..90 { game.step(:reach(heap)) }
  for row in [20, 180] { game.throw_sock(Point.nearest(150 * knot, row * knot)) }
  game.step(:run(heap))
  expect game.is_hugged() and game.player.warmth > 0 and game.socks.size == 2

  stay_put(edit game)
  expect game.carpet.places == carpet.places and game.hugs == 1
}
