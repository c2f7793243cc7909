// Helpers for tests that play a visit by its inputs.
import ./controls { Steering }
import ./rules/floor { Point, knot }
import ./visit { Visit }

pub fn knots(x: Int, y: Int) -> Point { Point { x: x * knot, y: y * knot } }

pub const left = Steering { across: -1, down: 0 }

pub fn pass(edit visit: Visit, ticks: Int) {
  for _ in 0..ticks { visit.tick() }
}

pub fn hold_left(edit visit: Visit, ticks: Int) {
  visit.hear(:steer(left))
  pass(edit visit, ticks)
}

// Dashes for the next perch, until you land there or are hugged.
pub fn dash(edit visit: Visit) {
  from = visit.game.player.perch
  visit.hear(:dash)
  while visit.game.player.perch == from and not visit.game.is_hugged() { visit.tick() }
}

// On each perch in turn, this holds Left for so many seconds and then presses Space.
pub fn run(edit visit: Visit, holds: [Int]) {
  for seconds in holds {
    hold_left(edit visit, seconds * 30)
    dash(edit visit)
  }
}

// In the first room, this hops to the footstool and uncovers a marble on each side of it.
pub fn bare_floor_round_footstool(edit visit: Visit) {
  run(edit visit, [10])
  visit.hear(:press(knots(73, 112)))
  pass(edit visit, 300)
}
