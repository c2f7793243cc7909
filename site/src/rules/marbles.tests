import ./furnishing

test "every marble lies under the carpet, in the open" (seed: u32) {
  room = furnishing.furnish(seed)
  for marble in lose(room, seed) {
    expect room.perches.all(perch => perch.gap_to(marble.at) > grasp)
  }
}
