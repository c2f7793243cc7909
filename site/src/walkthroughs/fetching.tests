import ../playing { knots, pass }

test "the farthest marble is fetched with a sock, and brought to the kitchen" {
  set_time_limit(3m)
  visit = bring_to_kitchen(8, 2)
  expect visit.marbles[2].whereabouts == :pocketed and visit.game.throws == 1
  expect visit.game.has_arrived() and visit.game.hugs == 0
}

test "two socks are enough for all three of the first room's marbles" {
  set_time_limit(3m)
  var visit = Visit(1)
  by_hand.gather_heap(edit visit, knots(0, 170))
  visit.hear(:press(visit.marbles[0].at))
  pass(edit visit, 90)
  fetch(edit visit, 1)
  fetch(edit visit, 2)
  expect visit.marbles.count(marble => marble.whereabouts == :pocketed) == 3
  expect visit.game.hugs == 0
}
