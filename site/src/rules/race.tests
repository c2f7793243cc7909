import ../playing { hold_left, knots, left, pass, run }
import ../visit { Input, Visit }
import ./furnishing

const on_the_carpet = knots(70, 30)

test "the kettle takes eight seconds for each hop" {
  seconds = [1, 2, 3, 4, 5].map(seed => boiling_time(furnishing.furnish(u32(seed))) / 30)
  expect seconds == [40, 40, 48, 48, 48]
}

test "the clock waits for a press, a dash, an arrow, a throw or Show me" {
  var visit = Visit(1)
  for input in [Input.rest, :drag(on_the_carpet), :stop_steering] {
    visit.hear(input)
    pass(edit visit, 5)
  }

  expect visit.race.ticks == 0
  visit.hear(
    each(Input.press(on_the_carpet), :dash, :steer(left), :throw(on_the_carpet), :toggle_guide)
  )
  pass(edit visit, 5)
  expect visit.race.ticks == 5
}

test "the clock runs on through a hug" {
  var visit = Visit(1)
  visit.hear(:dash)
  pass(edit visit, 120)
  expect visit.game.hugs == 1 and visit.race.ticks == 120
}

test "the kettle boils on the way, and play goes on" {
  set_time_limit(3m)
  var visit = Visit(1)
  run(edit visit, [7, 7, 7, 7])
  expect not visit.race.has_boiled(visit.game.room)
  run(edit visit, [7])
  expect visit.race.has_boiled(visit.game.room) and visit.game.has_arrived()
  expect visit.race.ticks / 3 == 416
}

test "a visit is judged as it reaches the kitchen, and nothing that's done there changes that" {
  set_time_limit(3m)
  var visit = Visit(1)
  run(edit visit, [5, 7, 7, 6])
  expect visit.race.finish is none

  run(edit visit, [4])
  judged = Finish {
    ticks: 1068,
    beat_the_kettle: true,
    hugs: 0,
    socks_thrown: 0,
    socks_on: 2,
    marbles: [false, false, false],
    is_practice: false,
  }

  expect visit.race.finish == judged
  visit.hear(:throw(on_the_carpet))
  visit.hear(:toggle_guide)
  pass(edit visit, 200)
  expect visit.game.throws == 1
  expect visit.game.socks.size == 1 and visit.race.finish == judged and not visit.race.is_practice
}

test "an arrival with 1,199 ticks on the clock beats the kettle, and one with 1,200 doesn't" {
  set_time_limit(3m)
  (ticks, is_in_time) = each((1199, true), (1200, false))
  var visit = Visit(1)
  hold_left(edit visit, ticks - 1068)
  run(edit visit, [5, 7, 7, 6, 4])
  expect visit.race.finish?.ticks == ticks and visit.race.finish?.beat_the_kettle == is_in_time
}

test "Show me makes a visit practice, though it's off again before a tick" {
  set_time_limit(3m)
  var visit = Visit(1)
  visit.hear(:toggle_guide)
  visit.hear(:toggle_guide)
  run(edit visit, [5, 7, 7, 6, 4])
  expect visit.game.hugs == 0 and visit.race.finish?.is_practice == true
}
