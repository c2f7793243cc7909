import ../rules/floor { knot }
import ../visit { Input }

fn dangle_foot(ticks: Int) -> Visit {
  var visit = Visit(1)
  visit.hear(:press(Point { x: 24 * knot, y: 195 * knot }))
  for _ in 0..ticks { visit.tick() }
  visit
}

test "a dangled foot isn't idle, but X, a press on your own perch or a hug makes you so" {
  var visit = dangle_foot(40)
  expect not is_idle(visit)
  visit.hear(each(Input.rest, :press(Point { x: 45 * knot, y: 90 * knot }), :dash))
  for _ in 0..20 { visit.tick() }
  expect is_idle(visit)
}

test "if you land a dash, throw a sock and walk away, the pattern comes back" {
  set_time_limit(3m)
  var visit = dangle_foot(300)
  visit.hear(:dash)
  while visit.game.player.perch == 0 and visit.game.hugs == 0 { visit.tick() }
  visit.hear(:throw(Point { x: 200 * knot, y: 20 * knot }))
  expect is_idle(visit) and visit.controls.order is :run(_)

  walk_away(edit visit)
  expect visit.game.carpet.places == Visit(1).game.carpet.places and visit.game.player.perch == 1
}
