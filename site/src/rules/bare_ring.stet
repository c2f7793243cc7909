// The proof that a lure opens a ring of bare floor, which closes no faster than room.stet allows
// for.
import ./carpet { Carpet }
import ./floor { Point, distance }
import ./player
import ./room { Ring, blue_edge, heap_edge, red_edge }
import ./settling { is_settling, longest_walk }
import ./tuft { TuftNumber, tuft_count }

pub spec fn has_bare_ring(carpet: Carpet, ring: Ring) -> Bool {
  every number in 0..tuft_count { is_off_the_ring(carpet, number, ring) }
}

spec fn is_off_the_ring(carpet: Carpet, number: TuftNumber, ring: Ring) -> Bool {
  leader = carpet.tufts[carpet.tufts[number].leader]
  from_lure = distance(carpet.places[number], ring.lure)
  is_seated = carpet.places[number] == settling.resting_place(carpet, number, [ring.lure])
  is_off = if leader.hears(ring.lure) {
    from_lure <= heap_edge(ring.deserted)
  } else {
    from_lure >= if leader.is_sprinter() { red_edge(ring.chased) } else { blue_edge(ring.chased) }
  }

  is_off and (is_seated or may_have_moved(carpet, number, ring))
}

spec fn may_have_moved(carpet: Carpet, number: TuftNumber, ring: Ring) -> Bool {
  leader = carpet.tufts[carpet.tufts[number].leader]
  if leader.hears(ring.lure) { ring.deserted > player.head_start } else { ring.chased > 0 }
}

pub proof fn settling_leaves_a_ring(carpet: Carpet, lure: Point) {
  require is_settling(carpet, [lure], 2 * longest_walk)
  claim has_bare_ring(carpet, Ring { lure })

  prove every number in 0..tuft_count { is_off_the_ring(carpet, number, Ring { lure }) } by {
    floor.detours_are_longer(
      carpet.tufts[carpet.tufts[number].leader].home,
      carpet.tufts[number].home,
      lure,
    )
  }
}

// Each side either closes by one tick, or has nothing new to go to.
spec fn is_next(ring: Ring, next: Ring, lures: [Point]) -> Bool {
  is_held = lures.first() == ring.lure
  is_quiet = every lure in lures { lure == ring.lure }
  next.lure == ring.lure
    and next.deserted >= ring.deserted
    and (if next.deserted > player.head_start { next.deserted > ring.deserted } else { is_held })
    and (next.chased > ring.chased or (is_quiet and ring.chased == 0))
}

pub proof fn ring_closes_slowly(
  before: Carpet,
  after: Carpet,
  lures: [Point],
  ring: Ring,
  next: Ring,
) {
  require has_bare_ring(before, ring) and after.is_one_step_from(before, lures)
  require is_next(ring, next, lures)
  claim has_bare_ring(after, next)

  prove every number in 0..tuft_count { is_off_the_ring(after, number, next) } by {
    prove is_off_the_ring(before, number, ring)
    prove is_off_the_ring(before, before.tufts[number].leader, ring)
    prove distance(before.places[number], after.places[number]) <= before.tufts[number].pace
    prove if not may_have_moved(before, number, next) {
      after.places[number] == before.places[number]
    } by {
      prove before.goal(number, lures) == before.places[number]
    }

    floor.detours_are_longer(before.places[number], after.places[number], ring.lure)
    floor.detours_are_longer(after.places[number], before.places[number], ring.lure)
  }
}

pub proof fn ring_is_safe(carpet: Carpet, ring: Ring, feet: Point) {
  require has_bare_ring(carpet, ring)
  claim if ring.is_clear(feet) {
    every number in 0..tuft_count { distance(carpet.places[number], feet) > room.touching }
  }

  if ring.is_clear(feet) {
    prove every number in 0..tuft_count {
      distance(carpet.places[number], feet) > room.touching
    } by {
      floor.detours_are_longer(carpet.places[number], feet, ring.lure)
    }
  }
}
