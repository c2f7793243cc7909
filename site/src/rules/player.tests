import ../playing { knots }

const perches = [
  Perch { kind: :footstool, centre: knots(100, 100) },
  Perch { kind: :trunk, centre: knots(200, 100) },
]

fn keep_on(edit player: Player, order: Order, ticks: Int) {
  for _ in 0..ticks { player.obey(order, perches) }
}

test "reaching past the edge dangles a foot, and leaves you on the perch" {
  var player = Player.on(perches, 0)
  keep_on(edit player, :reach(knots(100, 0)), 30)
  expect player.at == knots(100, 84) and player.toe == knots(100, 66)
  expect player.is_dangling() and not player.is_on_floor
}

test "reaching for a place on the perch just walks there" {
  var player = Player.on(perches, 1)
  keep_on(edit player, :reach(knots(215, 105)), 30)
  expect player.at == knots(215, 105) and player.warmth == 0
}

test "the spot stays warm for a moment after the foot is pulled in" {
  var player = Player.on(perches, 0)
  keep_on(edit player, :reach(knots(100, 0)), 30)
  keep_on(edit player, :stay, head_start)
  expect player.toe == player.at and player.warm_spot == knots(100, 66) and player.warmth > 0
  keep_on(edit player, :stay, 1)
  expect player.warmth == 0
}

test "running crosses the floor, and the perch that you land on becomes your last" {
  var player = Player.on(perches, 0)
  keep_on(edit player, :run(knots(200, 100)), 20)
  expect player.is_on_floor and player.perch == 0 and player.at == knots(142, 100)
  keep_on(edit player, :run(knots(200, 100)), 17)
  expect not player.is_on_floor and player.perch == 1
}

test "wherever you aim, the place where you stand is on the perch" (perch: Perch, aim: Point) {
  expect perch.holds(perch.stand_near(aim))
}
