import ./loom
import ./tuft { Colour, Yarn }

test "a carpet that has been dragged about goes home when it's ignored" {
  set_time_limit(120s)
  var carpet = loom.weave(List.filled_by(tuft_count, n => Yarn { colour: Colour.all[n % 3] }))
  pattern = copy carpet.places
  for tick in 0..100 { carpet.step([Point { x: tick * 400, y: tick * 200 }]) }
  expect carpet.places != pattern

  ignore(edit carpet)
  expect carpet.places == pattern
}
