import ./floor { knot }
import ./furnishing
import ./loom
import ./tuft { Colour, Yarn, tuft_count }

fn start(colour: Colour) -> Game {
  Game(furnishing.furnish(1), loom.weave(List.filled(tuft_count, Yarn { colour })))
}

fn keep_on(edit game: Game, order: Order, ticks: Int) {
  for _ in 0..ticks { game.step(order) }
}

fn crowd_at(game: Game, at: Point) -> Int {
  game.carpet.places.count(place => distance(place, at) <= tuft.heap_radius)
}

test "stepping onto the carpet gets you buried, and then you're back on the sofa" {
  var game = start(:red)
  keep_on(edit game, :run(game.room.perches[1].centre), 20)
  expect game.is_hugged() and game.hugs == 1

  caught_at = game.player.at
  keep_on(edit game, :run(game.room.perches[1].centre), 60)
  expect game.player.at == caught_at and crowd_at(game, caught_at) > 20_000

  keep_on(edit game, :stay, 30)
  expect not game.is_hugged() and game.hugs == 1
  expect game.player.at == game.room.perches[0].centre
}

test "a hug sends you back to the perch that you last stood on, even if you'd turned back to it" {
  var game = start(:red)
  (hop, perches) = (game.room.hops[0], game.room.perches)
  keep_on(edit game, :reach(hop.aim), 150)
  keep_on(edit game, :run(hop.landing), 40)
  expect game.player.at == perches[1].centre

  last = each(1, 0)
  if last == 0 {
    keep_on(edit game, :reach(Point { x: 140 * knot, y: 100 * knot }), 200)
    keep_on(edit game, :run(perches[0].core_near(game.player.at)), 45)
  }

  expect game.hugs == 0
  while not game.is_hugged() { game.step(:run(Point { x: 100 * knot, y: 0 })) }
  keep_on(edit game, :stay, 90)
  expect game.player.at == perches[last].centre and game.hugs == 1
}

test "a dangled foot gathers a heap, and stays out of its reach" {
  var game = start(:red)
  keep_on(edit game, :reach(game.room.hops[0].aim), 150)
  expect crowd_at(game, game.player.toe) > 20_000 and game.hugs == 0
}

test "bare floor is safe until the tufts come back for you" {
  var game = start(:blue)
  hop = game.room.hops[0]
  keep_on(edit game, :reach(hop.aim), 300)
  keep_on(edit game, :run(floor.toward(hop.landing, hop.aim, 25 * knot)), 50)
  expect game.player.is_on_floor and game.hugs == 0
  keep_on(edit game, :stay, 150)
  expect game.hugs == 1
}

test "a sock is preferred to a foot until it's flat" {
  var game = start(:red)
  (decoy, aim) = (Point { x: 120 * knot, y: 40 * knot }, Point { x: 24 * knot, y: 200 * knot })
  game.throw_sock(decoy)
  keep_on(edit game, :reach(aim), sock.flat_age)
  expect crowd_at(game, decoy) > 40_000 and crowd_at(game, game.player.toe) < 1000
  keep_on(edit game, :reach(aim), 150)
  expect crowd_at(game, decoy) < 1000 and crowd_at(game, game.player.toe) > 20_000
}

test "there are only two socks, and a throw only goes so far" {
  var game = start(:red)
  far = Point { x: 400 * knot, y: game.player.at.y }
  for _ in 0..3 { game.throw_sock(far) }
  expect game.socks.map(sock => sock.to.x) == [174 * knot, 174 * knot]
  expect game.throws == 2 and game.socks_on() == 0
}
