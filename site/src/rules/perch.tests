test "furniture covers a tuft right up to its edge, and no farther" {
  sofa = Perch { kind: :sofa, centre: Point { x: 24 * knot, y: 100 * knot } }
  expect sofa.covers(Point { x: 46 * knot, y: 100 * knot })
  expect not sofa.covers(Point { x: 46 * knot + 1, y: 100 * knot })
  expect not sofa.covers(Point { x: 45 * knot, y: 151 * knot })  // Its corners are rounded.
}

test "you can stand on the kitchen's threshold, but a tuft there is in the open" {
  threshold = Point { x: floor.carpet_length, y: 100 * knot }
  expect kitchen.holds(threshold) and not kitchen.covers(threshold)
}

test "two perches that share so much as an edge aren't apart" {
  stool = Perch { kind: :footstool, centre: Point { x: 383 * knot, y: 100 * knot } }
  expect not stool.is_apart_from(kitchen)
  expect Perch { ..stool, centre: Point { x: 383 * knot - 1, y: 0 } }.is_apart_from(kitchen)
}
