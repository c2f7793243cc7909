import ../playing { dash, knots, pass }
import ../visit { Input }

fn dangle_foot(ticks: Int) -> Visit {
  var visit = Visit(1)
  visit.hear(:press(knots(24, 195)))
  pass(edit visit, ticks)
  visit
}

test "a dangled foot isn't idle, but X, a press on your own perch or a hug makes you so" {
  var visit = dangle_foot(40)
  expect not is_idle(visit)
  visit.hear(each(Input.rest, :press(knots(45, 90)), :dash))
  pass(edit visit, 20)
  expect is_idle(visit)
}

test "if you land a dash, throw a sock and walk away, the pattern comes back" {
  set_time_limit(3m)
  var visit = dangle_foot(300)
  dash(edit visit)
  visit.hear(:throw(knots(200, 20)))
  expect is_idle(visit) and visit.controls.order() is :run(_)

  walk_away(edit visit)
  expect visit.game.carpet.places == Visit(1).game.carpet.places and visit.game.player.perch == 1
}
