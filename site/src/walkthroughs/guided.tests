import ../rules/floor { Point }

test "Show me crosses a room where a sock has just been thrown in the way" {
  set_time_limit(3m)
  var visit = Visit(50)
  visit.hear(:throw(Point { ..visit.game.room.hops[0].landing, x: 60 * floor.knot }))
  cross(edit visit)
  expect visit.game.has_arrived() and visit.game.hugs == 0 and visit.game.throws == 1
  expect visit.race.ticks < 120 * floor.ticks_per_second
}
