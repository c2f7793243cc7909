// The proof that a lure opens a ring of bare floor, which closes no faster than room.stet allows
// for.
import ./carpet { Carpet }
import ./floor { Point, distance }
import ./player
import ./room { Ticks, blue_edge, heap_edge, red_edge }
import ./settling { is_settling, longest_walk }
import ./tuft { TuftNumber, tuft_count }

// `ticks` are counted from when the foot was lifted.
pub spec fn has_bare_ring(carpet: Carpet, lure: Point, ticks: Ticks) -> Bool {
  every number in 0..tuft_count { is_off_the_ring(carpet, number, lure, ticks) }
}

spec fn is_off_the_ring(carpet: Carpet, number: TuftNumber, lure: Point, ticks: Ticks) -> Bool {
  leader = carpet.tufts[carpet.tufts[number].leader]
  from_lure = distance(carpet.places[number], lure)
  if leader.hears(lure) {
    is_seated = carpet.places[number] == settling.resting_place(carpet, number, [lure])
    from_lure <= heap_edge(ticks) and (is_seated or ticks > player.head_start)
  } else {
    from_lure >= if leader.is_sprinter() { red_edge(ticks) } else { blue_edge(ticks) }
  }
}

pub proof fn settling_leaves_a_ring(carpet: Carpet, lure: Point) {
  require is_settling(carpet, [lure], 2 * longest_walk)
  claim has_bare_ring(carpet, lure, 0)

  prove every number in 0..tuft_count { is_off_the_ring(carpet, number, lure, 0) } by {
    floor.detours_are_longer(
      carpet.tufts[carpet.tufts[number].leader].home,
      carpet.tufts[number].home,
      lure,
    )
  }
}

pub proof fn ring_closes_slowly(
  before: Carpet,
  after: Carpet,
  lures: [Point],
  lure: Point,
  ticks: Ticks,
) {
  require ticks < room.longest_dash and has_bare_ring(before, lure, ticks)
  require after.is_one_step_from(before, lures)
  require ticks >= player.head_start or lures.first() == lure
  claim has_bare_ring(after, lure, ticks + 1)

  prove every number in 0..tuft_count { is_off_the_ring(after, number, lure, ticks + 1) } by {
    prove is_off_the_ring(before, number, lure, ticks)
    prove is_off_the_ring(before, before.tufts[number].leader, lure, ticks)
    prove distance(before.places[number], after.places[number]) <= before.tufts[number].pace
    prove if ticks < player.head_start and before.tufts[before.tufts[number].leader].hears(lure) {
      after.places[number] == before.places[number]
    } by {
      prove before.goal(number, lures) == before.places[number]
    }

    floor.detours_are_longer(before.places[number], after.places[number], lure)
    floor.detours_are_longer(after.places[number], before.places[number], lure)
  }
}

pub proof fn ring_is_safe(carpet: Carpet, lure: Point, ticks: Ticks, feet: Point) {
  require has_bare_ring(carpet, lure, ticks)
  claim if room.is_clear(distance(feet, lure), ticks) {
    every number in 0..tuft_count { distance(carpet.places[number], feet) > room.touching }
  }

  if room.is_clear(distance(feet, lure), ticks) {
    prove every number in 0..tuft_count {
      distance(carpet.places[number], feet) > room.touching
    } by {
      floor.detours_are_longer(carpet.places[number], feet, lure)
    }
  }
}
