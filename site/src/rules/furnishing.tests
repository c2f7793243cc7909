test "any seed gets a room of its own, with a footstool first and floor between the perches" (
  seed: u32,
) {
  room = furnish(seed)
  expect room != spare_room and room == furnish(seed) and room != furnish(seed +% 1)
  expect room.perches[1].kind == :footstool
  for number, perch in room.perches {
    expect room.perches[..number].all(other => gap(other, perch) >= 34 * knot)
  }
}

test "a room with a gap that's too wide is refused" {
  var perches = copy spare_room.perches
  expect connect(perches) is not none
  perches.remove(2)
  expect connect(perches) is none
}

test "a hop is refused if it dangles the foot in the way, or not at all" {
  (perches, hop) = (spare_room.perches, spare_room.hops[1])
  expect is_safe_hop(perches, 1, hop)
  expect not is_safe_hop(perches, 1, Hop { ..hop, aim: hop.landing })
  expect not is_safe_hop(perches, 1, Hop { ..hop, aim: perches[1].centre })
}

test "a room is refused if its safe dash isn't one that a press would make" {
  var hops = copy spare_room.hops
  hops[1].landing.y += 1
  expect is_safe_hop(spare_room.perches, 1, hops[1])
  expect Room.checked(spare_room.perches, hops) is none
}
