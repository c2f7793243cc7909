test "furniture covers a tuft right up to its edge, and no farther" {
  sofa = Perch { kind: :sofa, centre: Point { x: 24 * knot, y: 100 * knot } }
  expect sofa.covers(Point { x: 46 * knot, y: 100 * knot })
  expect not sofa.covers(Point { x: 46 * knot + 1, y: 100 * knot })
  expect not sofa.covers(Point { x: 45 * knot, y: 151 * knot })  // Its corners are rounded.
}

test "you can stand on the kitchen's threshold, but a tuft there is in the open" {
  threshold = Point { x: floor.carpet_length, y: 100 * knot }
  expect kitchen.holds(threshold) and not kitchen.covers(threshold)
}
