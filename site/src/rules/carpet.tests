import ./loom
import ./tuft { Colour, Yarn }

const middle = Point { x: 200 * knot, y: 100 * knot }

// The top half is red and the bottom half blue, and every tenth column is gold.
fn sampler() -> Carpet {
  loom.weave(List.filled_by(tuft_count, number => {
    half: Colour = if number < tuft_count / 2 { :red } else { :blue }
    Yarn { colour: if number % 10 == 0 { :gold } else { half } }
  }))
}

// How many knots the tuft from this column and row has strayed.
fn strayed(carpet: Carpet, column: Int, row: Int) -> Int {
  number = row * loom.columns + column
  distance(carpet.places[number], carpet.tufts[number].home) / knot
}

fn run(edit carpet: Carpet, lures: [Point], ticks: Int) {
  for _ in 0..ticks { carpet.step(lures) }
}

test "reds sprint, blues dawdle, and golds keep to the pace of their neighbours" {
  var carpet = sampler()
  run(edit carpet, [middle], 20)
  expect 26 <= strayed(carpet, 131, 60) <= 48 and 19 <= strayed(carpet, 130, 60) <= 48
  expect 7 <= strayed(carpet, 131, 140) <= 12 and 1 <= strayed(carpet, 130, 140) <= 12
}

test "reds hear from farther away than blues, and a gold stays if its leader does" {
  var carpet = sampler()
  run(edit carpet, [middle], 10)
  expect strayed(carpet, 61, 60) > 10 and strayed(carpet, 60, 60) > 5
  expect strayed(carpet, 61, 140) == 0 and strayed(carpet, 60, 140) == 0
  expect strayed(carpet, 1, 1) == 0
}

test "a tuft that hears two lures goes to the first" {
  var carpet = sampler()
  run(
    edit carpet,
    [Point { x: 300 * knot, y: 60 * knot }, Point { x: 190 * knot, y: 60 * knot }],
    10,
  )
  expect carpet.places[60 * loom.columns + 201].x > 210 * knot
  expect carpet.places[60 * loom.columns + 51].x > 60 * knot
}

test "a heap holds the very tufts that left the floor bare, and they all walk home again" {
  set_time_limit(120s)
  var carpet = sampler()
  pattern = copy carpet.places
  lived_nearby = pattern.count(at => distance(at, middle) <= 90 * knot)

  run(edit carpet, [middle], 330)
  expect not carpet.places.any(at => 23 * knot < distance(at, middle) <= 90 * knot)
  expect carpet.places.count(at => distance(at, middle) <= 23 * knot) >= lived_nearby > 20_000

  run(edit carpet, [], 360)
  expect carpet.places == pattern
}

test "a carpet of solid gold still has someone to follow" {
  var carpet = loom.weave(List.filled(tuft_count, Yarn { colour: :gold }))
  run(edit carpet, [middle], 10)
  expect carpet.tufts.count(tuft => tuft.yarn.colour == :red) == 50 * 25
  expect strayed(carpet, 130, 60) > 5
}
