import ./rules/floor { knot }

fn knots(x: Int, y: Int) -> Point { Point { x: x * knot, y: y * knot } }

fn act(edit visit: Visit, input: Input, ticks: Int) {
  visit.hear(input)
  for _ in 0..ticks { visit.tick() }
}

test "a press on the carpet dangles a foot, and a press on the footstool runs for it" {
  var visit = Visit(1)
  act(edit visit, :press(knots(24, 195)), 300)
  expect visit.game.player.is_dangling()
  act(edit visit, :press(knots(105, 135)), 60)
  expect visit.game.player.perch == 1 and visit.game.hugs == 0
}

test "dragging a dangled foot over the footstool doesn't start a run" {
  var visit = Visit(1)
  act(edit visit, :press(knots(70, 60)), 5)
  act(edit visit, :drag(knots(101, 140)), 40)
  expect visit.game.player.toe == knots(63, 140) and visit.game.hugs == 0
}

test "after a hug you stay on your perch, and don't run straight back in" {
  var visit = Visit(1)
  act(edit visit, :dash, 200)
  expect visit.game.hugs == 1 and visit.game.player.at == knots(24, 116)
}

test "the arrow keys stop at the edge with a foot out, unless they leap" {
  var visit = Visit(1)
  act(edit visit, :steer(Steering { across: 1, down: 0 }), 40)
  act(edit visit, :steer(Steering { across: 0, down: 0 }), 5)
  expect visit.game.player.toe == knots(63, 116) and visit.game.hugs == 0
  act(edit visit, :steer(Steering { across: 1, down: 0, leaps: true }), 5)
  expect visit.game.hugs == 1
}
