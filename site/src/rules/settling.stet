// The proof that the carpet comes to rest if its lures stay put, and so goes home if it has none.
import ./carpet { Carpet }
import ./floor { Point, distance }
import ./tuft { TuftNumber, tuft_count }

// The slowest possible steps would cross the whole room in this many ticks.
pub const longest_walk = floor.diagonal / floor.least_progress

// However scattered the tufts are, every one is back on its own knot after 67 seconds of peace.
pub fn ignore(edit carpet: Carpet) {
  claim carpet.is_home() and carpet.tufts == old carpet.tufts

  for ticks in 0..67 * floor.ticks_per_second {
    // No tuft is farther from home than it can walk in the time that's left.
    invariant is_settling(carpet, [], ticks) and carpet.tufts == old carpet.tufts

    spec before = carpet
    carpet.step([])

    // Each tick takes every tuft that's still out a step nearer to home.
    proof keeps_settling(before, carpet, [], ticks)
  }
}

pub spec fn resting_place(carpet: Carpet, number: TuftNumber, lures: [Point]) -> Point {
  tuft = carpet.tufts[number]
  tuft.goal(carpet.tufts[tuft.leader], carpet.goal(tuft.leader, lures), lures)
}

// This holds of any carpet at first, and says more with each tick for which the lures stay put.
pub spec fn is_settling(carpet: Carpet, lures: [Point], ticks: Int) -> Bool {
  every number in 0..tuft_count { is_on_its_way(carpet, number, lures, ticks) }
}

// A gold that's following is only sure to get nearer once its leader has stopped.
spec fn is_on_its_way(carpet: Carpet, number: TuftNumber, lures: [Point], ticks: Int) -> Bool {
  may_follow = carpet.tufts[number].yarn.colour == :gold and not lures.is_empty()
  ticks_left = (if may_follow { 2 * longest_walk } else { longest_walk }) - ticks
  distance(carpet.places[number], resting_place(carpet, number, lures))
    <= max(ticks_left, 0) * floor.least_progress
}

pub proof fn keeps_settling(before: Carpet, after: Carpet, lures: [Point], ticks: Int) {
  require is_settling(before, lures, ticks) and after.is_one_step_from(before, lures)
  claim is_settling(after, lures, ticks + 1)
}

pub proof fn is_settled_when_still(carpet: Carpet, lures: [Point]) {
  claim is_settling(carpet, lures, 2 * longest_walk)
    == every number in 0..tuft_count { carpet.places[number] == carpet.goal(number, lures) }
}
