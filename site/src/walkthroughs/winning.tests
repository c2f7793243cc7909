import ../playing

test "three visits to room 2 bring a marble each, and win Marbles between them" {
  set_time_limit(10m)
  expect win_marbles(2).entries.get(2)?.marbles == [true, true, true]
}

test "a visit brings only the marble that it fetched" {
  set_time_limit(5m)
  expect kept(2, fetching.bring_to_kitchen(2, 0)).entry.marbles == [true, false, false]
}

// For each perch, the ticks for which Left is held before Space.
table well_timed(room: Int) -> List<Int> {
  1    => [84, 192, 126, 150, 78]
  2    => [198, 150, 90, 156, 60]
  3    => [120, 162, 84, 198, 150, 108]
  4    => [204, 156, 198, 198, 180, 102]
  else => [174, 264, 144, 132, 222, 96]
}

test "well-timed dashes win Tea and Tiptoe in one visit to each of the first five rooms" {
  set_time_limit(10m)
  (room, tenths) = each((1, 276), (2, 283), (3, 359), (4, 421), (5, 423))
  var visit = Visit(u32(room))
  for ticks in well_timed(room) {
    playing.hold_left(edit visit, ticks)
    playing.dash(edit visit)
  }

  entry = kept(u32(room), visit).entry
  expect entry.has(:tea) and entry.has(:tiptoe) and entry.tenths == tenths
}
