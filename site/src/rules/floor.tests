test "distance is within 2.2 percent of what a ruler says" (a: Point, b: Point) {
  (across, down) = (F64(a.x - b.x), F64(a.y - b.y))
  ruler = (across * across + down * down).sqrt()
  expect ruler <= F64(distance(a, b)) <= ruler * 1.022 + 1.0
}

test "a step goes straight at its full pace, and stops at the goal" {
  (from, goal) = (Point { x: 1000, y: 500 }, Point { x: 1300, y: 500 })
  expect step(from, goal, 200) == Point { x: 1200, y: 500 }
  expect step(from, goal, 400) == goal
}

test "a veering step strays to the side that it's told to" {
  (from, goal) = (Point { x: 1000, y: 500 }, Point { x: 9000, y: 500 })
  expect step(from, goal, 200, veer: 32) == Point { x: 1176, y: 588 }
  expect step(from, goal, 200, veer: -32) == Point { x: 1176, y: 412 }
}
