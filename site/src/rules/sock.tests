// Getting a sock back. Each visit is to room 1, where you start at (24, 116).
import ../controls { Steering }
import ../playing { dash, hold_left, knots, pass, run }
import ../visit { Visit }
import ./player { Player }
import ./scrapbook { Entry }

fn having_thrown(aims: [Point]) -> Visit {
  var visit = Visit(1)
  for aim in aims { visit.hear(:throw(aim)) }
  visit
}

fn socks_out(visit: Visit) -> List<Point> { visit.game.socks.map(sock => sock.to) }

const on_the_way = knots(64, 131)

test "a dash over a flat sock gets it back, and you can then throw two more but not a third" {
  set_time_limit(2m)
  var visit = having_thrown([on_the_way])
  expect visit.game.socks_on() == 1
  run(edit visit, [20])
  expect visit.game.player.perch == 1 and visit.game.hugs == 0
  expect visit.game.socks_on() == 2 and socks_out(visit) == []

  for y in [20, 40, 60] { visit.hear(:throw(knots(100, y))) }
  expect socks_out(visit) == [knots(100, 40), knots(100, 20)] and visit.game.throws == 3
}

test "a dash gets the sock that's 6 knots away and not the one that's 12, or both if it can" {
  set_time_limit(2m)
  var apart = having_thrown([knots(64, 137), knots(64, 143)])
  run(edit apart, [20])
  expect apart.game.player.perch == 1 and socks_out(apart) == [knots(64, 143)]

  var together = having_thrown([on_the_way, on_the_way])
  run(edit together, [20])
  expect together.game.player.perch == 1 and together.game.socks_on() == 2
}

test "a sock that you run over while it's tempting stays where it is" {
  set_time_limit(2m)
  var visit = Visit(1)
  hold_left(edit visit, 12 * 30)
  visit.hear(:throw(on_the_way))
  dash(edit visit)
  expect visit.game.player.perch == 1 and visit.game.hugs == 0 and visit.game.socks_on() == 1
  pass(edit visit, 15 * 30)
  expect socks_out(visit) == [on_the_way]
}

test "a sock at your feet comes back as its nine seconds end, and is as good as new each time" {
  set_time_limit(2m)
  var visit = Visit(1), heaps = List<List<Point>>()
  for _ in 0..3 {
    visit.hear(:throw(knots(24, 116)))
    pass(edit visit, 20 + 9 * 30 - 1)
    expect visit.game.socks_on() == 1 and visit.game.lures() == [knots(24, 116)]
    heaps.push(visit.game.carpet.places)
    visit.tick()
    expect visit.game.socks_on() == 2
    pass(edit visit, 20 * 30)
  }

  expect heaps[0].count(at => floor.distance(at, knots(24, 116)) < 20 * knot) > 20_000
  expect heaps[1] == heaps[0] and heaps[2] == heaps[0]
}

test "the reach is eight knots, and not a hair more" {
  (at, beyond) = (knots(32, 116), Point { x: 16 * knot - 1, y: 116 * knot })
  var visit = having_thrown([at, beyond])
  pass(edit visit, 10 * 30)
  expect socks_out(visit) == [beyond]
}

test "a flat sock comes back while a newer one in the same place goes on tempting" {
  var visit = having_thrown([knots(24, 116)])
  pass(edit visit, 100)
  visit.hear(:throw(knots(24, 116)))
  pass(edit visit, 200)
  expect visit.game.socks.map(sock => sock.age) == [200]
}

test "a sock on the sofa is fetched by walking to it" {
  var visit = having_thrown([knots(24, 80)])
  pass(edit visit, 11 * 30)
  expect visit.game.socks_on() == 1
  visit.hear(:steer(Steering { across: 0, down: -1 }))
  pass(edit visit, 30)
  expect visit.game.socks_on() == 2
}

test "a dangled foot fetches nothing, and a press on a sock only dangles one" {
  var visit = having_thrown([knots(60, 116)])
  pass(edit visit, 11 * 30)
  visit.hear(:press(knots(each(70, 60), 116)))
  pass(edit visit, 2 * 30)
  expect floor.distance(visit.game.player.toe, knots(60, 116)) <= 3 * knot
  expect visit.game.player.at == knots(45, 116) and visit.game.socks_on() == 1
}

test "a hug doesn't take back a sock, and the arrival counts both its throw and its return" {
  set_time_limit(3m)
  var visit = having_thrown([on_the_way])
  run(edit visit, [20])
  dash(edit visit)
  expect visit.game.is_hugged()
  while visit.game.is_hugged() {
    visit.tick()
    expect visit.game.socks_on() == 2
  }

  run(edit visit, [12, 12, 12, 12])
  finish = visit.race.finish else panic("you should have arrived")
  expect (finish.hugs, finish.socks_thrown, finish.socks_on) == (1, 1, 2)
}

test "a sock that you got back still costs Tiptoe" {
  set_time_limit(3m)
  var visit = having_thrown([on_the_way])
  run(edit visit, [20, 12, 12, 12, 12])
  finish = visit.race.finish else panic("you should have arrived")
  expect (finish.hugs, finish.socks_on) == (0, 2) and Entry.earned_by(finish)?.has_tiptoe == false
}

test "a hug fetches no sock, but one that's flat on your perch is yours as the hug ends" {
  // The first step off the sofa is at (47, 123).
  (underfoot, at_home) = (knots(47, 123), knots(24, 116))
  var visit = having_thrown([underfoot, at_home])
  pass(edit visit, 8 * 30)
  dash(edit visit)
  pass(edit visit, 89)
  expect visit.game.is_hugged() and floor.distance(visit.game.player.at, underfoot) < 2 * knot
  expect visit.game.socks.map(sock => sock.is_flat()) == [true, true]
  visit.tick()
  expect not visit.game.is_hugged() and socks_out(visit) == [underfoot]
}

test "the step that gets you hugged picks up no sock, though it's the first in reach of one" {
  set_time_limit(2m)
  var visit = having_thrown([knots(54, 125)])
  pass(edit visit, 30 * 30)
  dash(edit visit)
  expect visit.game.is_hugged() and floor.distance(visit.game.player.at, knots(54, 125)) <= 8 * knot
  expect visit.game.socks_on() == 1
}

test "Show me takes the same steps whether a flat sock is on its way, off it, or not there at all" {
  set_time_limit(3m)
  var paths = List<List<Player>>(), socks_on = List<Int>()
  for aim in [knots(24, 116), knots(64, 153), knots(64, 100)] {
    var visit = having_thrown([aim]), path = List<Player>()
    pass(edit visit, 30 * 30)
    visit.hear(:toggle_guide)
    while visit.game.player.perch == 0 {
      visit.tick()
      path.push(visit.game.player)
    }

    paths.push(path)
    socks_on.push(visit.game.socks_on())
  }

  expect paths[1] == paths[0] and paths[2] == paths[0] and socks_on == [2, 2, 1]
}
