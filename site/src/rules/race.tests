import ../controls { Steering }
import ../playing { left, pass, run }
import ../visit { Input, Visit }
import ./floor { Point, knot }
import ./furnishing

const on_the_carpet = Point { x: 70 * knot, y: 30 * knot }

test "the kettle takes eight seconds for each hop" {
  seconds = [1, 2, 3, 4, 5].map(seed => boiling_time(furnishing.furnish(u32(seed))) / 30)
  expect seconds == [40, 40, 48, 48, 48]
}

test "the clock waits for a press, a dash, an arrow, a throw or Show me" {
  var visit = Visit(1)
  for input in [Input.rest, :drag(on_the_carpet), :steer(Steering { across: 0, down: 0 })] {
    visit.hear(input)
    pass(edit visit, 5)
  }

  expect visit.race.ticks == 0
  visit.hear(
    each(Input.press(on_the_carpet), :dash, :steer(left), :throw(on_the_carpet), :toggle_guide)
  )
  pass(edit visit, 5)
  expect visit.race.ticks == 5
}

test "the clock runs on through a hug" {
  var visit = Visit(1)
  visit.hear(:dash)
  pass(edit visit, 120)
  expect visit.game.hugs == 1 and visit.race.ticks == 120
}

test "the kettle boils on the way, and play goes on" {
  set_time_limit(3m)
  var visit = Visit(1)
  run(edit visit, [7, 7, 7, 7])
  expect not visit.race.has_boiled(visit.game.room)
  run(edit visit, [7])
  expect visit.race.has_boiled(visit.game.room) and visit.game.has_arrived()
  expect visit.race.ticks / 3 == 416
}
