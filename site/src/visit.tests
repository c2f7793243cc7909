import random
import ./playing { dash, knots, pass }
import ./rules/floor { knot }
import ./rules/room { Hop }
import ./walkthroughs/by_hand

fn act(edit visit: Visit, input: Input, ticks: Int) {
  visit.hear(input)
  pass(edit visit, ticks)
}

test "a press on the carpet dangles a foot, and a press on the footstool runs for it" {
  var visit = Visit(1)
  act(edit visit, :press(knots(24, 195)), 300)
  expect visit.game.player.is_dangling()
  act(edit visit, :press(knots(105, 135)), 60)
  expect visit.game.player.perch == 1 and visit.game.hugs == 0
}

test "dragging a dangled foot over the footstool doesn't start a run" {
  var visit = Visit(1)
  act(edit visit, :press(knots(70, 60)), 5)
  act(edit visit, :drag(knots(101, 140)), 40)
  expect visit.game.player.toe == knots(63, 140) and visit.game.hugs == 0
}

test "after a hug you stay on your perch, and don't run straight back in" {
  var visit = Visit(1)
  act(edit visit, :dash, 200)
  expect visit.game.hugs == 1 and visit.game.player.at == knots(24, 116)
}

test "a dash over bare boards lands, though tufts lie under the edge of the footstool or the sofa" {
  set_time_limit(2m)
  (seed, row, ticks) = each((50, 0, 600), (2, 194, 210), (3, 49, 210))
  var visit = Visit(u32(seed))
  act(edit visit, :press(knots(24, row)), ticks)
  dash(edit visit)
  expect visit.game.hugs == 0 and visit.game.player.perch == 1
}

test "a dash that gets past the tufts under the sofa is still caught by one in the open" {
  var visit = Visit(2)
  act(edit visit, :press(knots(24, 194)), 180)
  dash(edit visit)
  expect visit.race.ticks == 180 + 17 and visit.game.hugs == 1
}

test "you're hugged on your first step off the sofa, onto the resting carpet or into your own heap" {
  var visit = Visit(1)
  if each(false, true) { act(edit visit, :press(knots(70, 116)), 360) }
  visit.hear(:dash)
  while not visit.game.player.is_on_floor { visit.tick() }
  expect visit.game.hugs == 1 and visit.game.player.perch == 0
}

test "the arrow keys stop at the edge with a foot out, unless they leap" {
  var visit = Visit(1)
  act(edit visit, :steer(Steering { across: 1, down: 0 }), 40)
  act(edit visit, :stop_steering, 5)
  expect visit.game.player.toe == knots(63, 116) and visit.game.hugs == 0
  act(edit visit, :steer(Steering { across: 1, down: 0, leaps: true }), 5)
  expect visit.game.hugs == 1
}

fn has_foot_well_placed(game: Game) -> Bool {
  (perches, you) = (game.room.perches, game.player)
  hop = Hop { aim: you.toe, landing: perches[you.perch + 1].core_near(you.at) }
  room.is_safe_hop(perches, you.perch, hop)
}

const round_the_perch: List<Input> = [
  :steer(Steering { across: 0, down: -1 }),
  :steer(Steering { across: -1, down: 0 }),
  :steer(Steering { across: 0, down: 1 }),
  :steer(Steering { across: 1, down: 0 }),
  :stop_steering,
]

test "the arrow keys and Space cross a room, with no pointer" {
  set_time_limit(3m)
  var visit = Visit(each(1, 12))
  for from in 0..visit.game.room.hops.size {
    for input in round_the_perch {
      visit.hear(input)
      for _ in 0..60 {
        if not has_foot_well_placed(visit.game) { visit.tick() }
      }
    }

    expect has_foot_well_placed(visit.game)
    while not guide.is_ready(visit.game, visit.game.player.toe) { visit.tick() }
    dash(edit visit)
    expect visit.game.player.perch == from + 1 and visit.game.hugs == 0
  }

  expect visit.game.has_arrived()
}

test "the guide crosses a room of each style in under two minutes, unhugged and in both socks" {
  set_time_limit(5m)
  var visit = Visit(each(1, 2, 3, 4, 4_000_000_000))
  visit.hear(:toggle_guide)
  while not visit.game.has_arrived() and visit.race.ticks < 120 * 30 { visit.tick() }
  expect visit.game.has_arrived() and visit.game.hugs == 0 and visit.game.throws == 0

  // The clock stops, and the carpet that's left behind mends itself.
  ticks = visit.race.ticks
  pass(edit visit, 20 * 30)
  expect visit.race.ticks == ticks
  expect visit.game.carpet.places == Visit(visit.seed).game.carpet.places
}

test "the guide can take over from a mess, and gives way to a press" {
  set_time_limit(2m)
  var visit = Visit(1)
  act(edit visit, :throw(knots(70, 130)), 30)
  act(edit visit, :dash, 30)
  act(edit visit, :toggle_guide, 30 * 30)
  expect visit.game.hugs == 1 and visit.game.player.perch >= 1

  act(edit visit, :press(knots(100, 10)), 1)
  expect visit.guide is none
}

test "the guide that's started on the floor behind your perch stops on it, and doesn't run on" {
  set_time_limit(2m)
  var visit = Visit(1)
  by_hand.go_on(edit visit, 1, :space)
  by_hand.gather_heap(edit visit, knots(140, 135))
  visit.hear(:steer(Steering { across: -1, down: 0, leaps: true }))
  while not visit.game.player.is_on_floor { visit.tick() }
  act(edit visit, :toggle_guide, 60)
  expect visit.game.hugs == 0 and not visit.game.player.is_on_floor
}

test "a marble can't be pressed until it shows, and is then fetched on the way to the next perch" {
  set_time_limit(2m)
  var visit = Visit(1)
  spot = visit.marbles[0].at
  act(edit visit, :press(spot), 1)
  expect visit.controls.order() is :reach(_)

  act(edit visit, :press(knots(0, 170)), 330)
  act(edit visit, :press(spot), 25)
  expect visit.game.player.is_on_floor
  act(edit visit, :drag(Point { ..spot, x: spot.x + 30 }), 65)  // A hand is never quite still.
  expect visit.marbles.map(marble => marble.whereabouts) == [:pocketed, :lying, :lying]
  expect visit.game.player.perch == 1 and visit.game.hugs == 0
}

test "a hug makes you drop a marble" {
  set_time_limit(2m)
  var visit = Visit(1)
  act(edit visit, :press(knots(0, 170)), 330)
  visit.hear(:press(visit.marbles[0].at))
  while visit.marbles[0].whereabouts == :lying and visit.race.ticks < 400 { visit.tick() }
  expect visit.marbles[0].whereabouts == :carried

  act(edit visit, :rest, 150)
  expect visit.game.hugs == 1 and visit.marbles[0].whereabouts == :lying
}

test "of two marbles that lie side by side, you run for the one that you pressed" {
  set_time_limit(2m)
  var visit = Visit(329)
  by_hand.go_on(edit visit, 1, :space)
  by_hand.gather_heap(edit visit, knots(93, 108))
  for marble in copy visit.marbles[1..] {
    visit.hear(:press(marble.at))
    expect visit.controls.order() == :run(marble.at)
  }
}

test "a finger that's still on a marble that you've picked up doesn't call you back to its place" {
  set_time_limit(2m)
  var visit = Visit(1)
  spot = visit.marbles[0].at
  act(edit visit, :press(knots(0, 170)), 330)
  visit.hear(:press(spot))
  while visit.marbles[0].whereabouts == :lying { visit.tick() }
  act(edit visit, :drag(Point { ..spot, x: spot.x + 30 }), 65)
  expect visit.game.hugs == 0 and visit.marbles[0].whereabouts == :pocketed
}

test "a press that wobbles on every tick ends as a still one does, whatever it's on" {
  set_time_limit(3m)
  var ready = Visit(1)
  act(edit ready, :press(knots(0, 170)), 330)
  perches = ready.game.room.perches
  for spot in [ready.marbles[0].at, perches[0].centre, perches[1].centre, knots(70, 60)] {
    var still = copy ready, shaky = copy ready, rng = random.new(1)
    act(edit still, :press(spot), 90)
    shaky.hear(:press(spot))
    for _ in 0..90 {
      near = Point.nearest(spot.x + rng.between(-knot, knot), spot.y + rng.between(-knot, knot))
      act(edit shaky, :drag(near), 1)
    }

    expect shaky.game.hugs == 0 and shaky.game.player.perch == still.game.player.perch
    expect shaky.marbles == still.marbles
  }
}

fn has_marble_on(visit: Visit, perch: Int) -> Bool {
  visit.game.hugs == 0
    and not visit.game.player.is_on_floor
    and visit.game.player.perch == perch
    and visit.marbles.count(marble => marble.is_pocketed()) == 1
}

test "a run for a marble behind the footstool ends on the footstool, though the mouse stays down" {
  set_time_limit(2m)
  wobbles = each(false, true)
  var visit = Visit(1)
  playing.bare_floor_round_footstool(edit visit)
  visit.hear(:press(knots(77, 166)))
  for tick in 0..150 {
    if wobbles { visit.hear(:drag(knots(76 + tick % 3, 166))) }
    visit.tick()
  }

  expect has_marble_on(visit, 1)
}

test "with a marble in hand, a press on the trunk, Space or steering takes you over the footstool" {
  set_time_limit(2m)
  var visit = Visit(1)
  playing.bare_floor_round_footstool(edit visit)
  visit.hear(:press(knots(77, 166)))
  while visit.marbles[0].whereabouts == :lying { visit.tick() }
  visit.hear(
    each(
      Input.press(knots(183, 124)),
      :dash,
      :drag(knots(183, 124)),
      :steer(Steering { across: 1, down: -1, leaps: true }),
    )
  )

  pass(edit visit, 75)
  expect visit.game.hugs == 1 and visit.game.player.perch == 1 and visit.marbles[0].is_pocketed()
}

test "a run for a marble that's on the way goes on to the next perch" {
  set_time_limit(2m)
  var from_sofa = Visit(1)
  act(edit from_sofa, :press(knots(0, 170)), 300)
  act(edit from_sofa, :press(knots(77, 166)), 150)
  expect has_marble_on(from_sofa, 1)

  var from_footstool = Visit(1)
  playing.bare_floor_round_footstool(edit from_footstool)
  act(edit from_footstool, :press(knots(133, 115)), 150)
  expect has_marble_on(from_footstool, 2)
}
