test "every marble lies under the carpet, in the open" (seed: u32) {
  room = furnishing.furnish(seed)
  for marble in lose(room, seed) {
    expect room.perches.all(perch => perch.gap_to(marble.at) > grasp)
  }
}

test "no marble is left out for want of a safe way to it" (seed: u32) {
  expect lose(furnishing.furnish(seed), seed).size == 3
  expect Layout(seed).room == furnishing.furnish(seed)
}

test "a marble is put elsewhere if no safe way is found to the first place that's tried" {
  (room, too_far) = (furnishing.furnish(530), Point { x: 29672, y: 19179 })
  expect Marble.checked(room, too_far) is none
  expect lose(room, 530).count(marble => marble.at != too_far) == 3
}

test "a marble goes in the middle of a gap that has no room beside it" {
  room = furnishing.furnish(13994)
  marbles = lose(room, 13994)
  expect marbles.size == 3
  expect marbles.any(marble => room.perches.any(perch => perch.gap_to(marble.at) <= 18 * knot))
}
