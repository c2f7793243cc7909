// Knots a carpet from a pattern, and gives each tuft its character.
import shading { noise, random, vec2 }
import ./carpet { Carpet }
import ./floor { Point, distance, knot }
import ./tuft { Tuft, TuftNumber, Yarn, tuft_count }

pub const columns = 400
pub const rows = 200

// All the golds in a square of this many knots follow the same leader, and string out behind it.
const patch = 8

// A pattern has a yarn for each knot, in rows from the top.
pub type Pattern = List<Yarn> where it.size == tuft_count

pub fn weave(take pattern: Pattern) -> Carpet {
  claim result.is_home()

  // Each tuft has a knot of its own, and the yarn that the pattern has there. Only a gold may have
  // been changed, to a speck of red.
  claim every number in 0..tuft_count {
    tuft = result.tufts[number]
    tuft.home.x == number % 400 * knot + knot / 2
      and tuft.home.y == number / 400 * knot + knot / 2
      and is_true_to(tuft.yarn, (old pattern)[number])
  }

  give_every_patch_a_leader(edit pattern)
  Carpet(List.filled_by(tuft_count, number => tie(pattern, number)))
}

spec fn is_true_to(yarn: Yarn, designed: Yarn) -> Bool {
  yarn == designed or (designed.colour == :gold and yarn.colour == :red)
}

// A patch of solid gold would have nobody to follow, so it gets a speck of red in the middle.
fn give_every_patch_a_leader(edit pattern: Pattern) {
  claim every number in 0..tuft_count { is_true_to(pattern[number], (old pattern)[number]) }

  for top in 0..rows by patch {
    invariant every number in 0..tuft_count { is_true_to(pattern[number], (old pattern)[number]) }

    for left in 0..columns by patch {
      middle = patch_mate(top * columns + left, 0)
      if find_leader(pattern, middle) is none { pattern[middle] = Yarn { colour: :red } }
    }
  }
}

fn find_leader(pattern: Pattern, number: TuftNumber) -> TuftNumber? {
  claim if result is some(leader) {
    pattern[leader].colour != :gold and distance(home_of(number), home_of(leader)) <= carpet.leash
  }

  claim if result is none { pattern[patch_mate(number, 0)].colour == :gold }

  for turn in 0..patch * patch {
    mate = patch_mate(number, turn)
    if pattern[mate].colour != :gold { return mate }
  }

  none
}

// As `turn` counts up, this goes through the knots in the same patch, starting from its middle.
fn patch_mate(number: TuftNumber, turn: Size) -> TuftNumber {
  claim distance(home_of(number), home_of(result)) <= carpet.leash

  (left, top) = (number % columns / patch * patch, number / columns / patch * patch)
  (across, down) = ((turn + patch / 2) % patch, (turn / patch + patch / 2) % patch)
  (top + down) * columns + left + across
}

fn home_of(number: TuftNumber) -> Point {
  Point { x: number % columns * knot + knot / 2, y: number / columns * knot + knot / 2 }
}

fn tie(pattern: Pattern, number: TuftNumber) -> Tuft {
  yarn = pattern[number]
  if yarn.colour != :gold { return tie_leader(yarn, number) }

  chosen = find_leader(pattern, number) else panic("every patch has been given a leader")
  leader = tie_leader(pattern[chosen], chosen)
  lag = between(0, leader.pace / 4, random(number))
  Tuft { ..leader, yarn, home: home_of(number), pace: max(leader.pace - lag, floor.slowest_pace) }
}

// Neighbours are about as keen as each other, so a motif holds together while it's stretched.
fn tie_leader(yarn: Yarn, number: TuftNumber) -> Tuft {
  home = home_of(number)
  mood = noise(vec2(F32(home.x), F32(home.y)) / F32(9 * knot))
  (keenness, alertness) = (mood * 0.5 + random(number) * 0.5, mood * 0.7 + random(-number) * 0.3)
  (pace, hearing) = if yarn.colour == :red {
    (between(140, tuft.sprint, keenness), tuft.red_hearing + between(0, 30 * knot, alertness))
  } else {
    (between(38, tuft.dawdle, keenness), tuft.blue_hearing + between(0, 16 * knot, alertness))
  }

  shyness = between(0, tuft.heap_radius - 10, dome(random(number + tuft_count)))
  Tuft { yarn, home, leader: number, pace, hearing, shyness }
}

// This turns an even share into a distance from a heap's middle, so that the heap is a dome.
fn dome(share: F32) -> F32 { (1 - share.sqrt()).sqrt() }

fn between(low: Int, high: Int, share: F32) -> Int {
  require low <= high
  claim low <= result <= high

  (F32(low) + F32(high - low) * share).to_int_clamped(low, high)
}
