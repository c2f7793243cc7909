import ../playing

test "whatever happens on the way back with a marble, you stay on the first perch that you reach" {
  set_time_limit(3m)
  (number, perch) = each((0, 1), (1, 2))
  var visit = Visit(1)
  playing.bare_floor_round_footstool(edit visit)
  at = visit.marbles[number].at
  visit.hear(:press(at))

  meanwhile: List<Happening> = [:wobble(at), :let_go_of_arrows, :throw(Point { x: 0, y: 0 })]
  happenings = List.filled(90, Happening.tick).flat_map(tick => [tick] + meanwhile)
  var first: Size? = none
  while visit.marbles[number].whereabouts == :lying and visit.game.hugs == 0 {
    first = carry_to_perch(edit visit, number, happenings)
  }

  expect first == perch and visit.game.player.perch == perch and visit.game.hugs == 0
}
