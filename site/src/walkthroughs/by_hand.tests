test "presses alone, or presses and Space, cross a room in under two minutes" {
  set_time_limit(3m)
  (seed, way) = each((1, WayToDash.space), (9, WayToDash.press_on_next_perch))
  visit = cross(u32(seed), way)
  game = visit.game
  expect game.has_arrived() and game.hugs == 0 and game.throws == 0
  expect visit.race.ticks < 120 * floor.ticks_per_second
}
