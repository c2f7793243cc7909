import ../rules/tuft { Colour }

test "every design is symmetrical, and has plenty of each colour" (seed: u32) {
  pattern = Design(seed).pattern()
  expect pattern == pattern.reversed()
  expect pattern.chunks(columns).all(row => row == row.reversed())
  for colour in Colour.all { expect pattern.count(yarn => yarn.colour == colour) > 8000 }
}

test "the first ten rooms all have different carpets" {
  expect Set.of(List.filled_by(10, seed => Design(u32(seed + 1)).pattern())).size == 10
}
