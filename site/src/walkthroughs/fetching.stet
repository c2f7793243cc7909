// The proof that each marble can be fetched, by the presses that a player has.
import ../rules/bare_ring
import ../rules/crossing
import ../rules/decoying { is_on_errand }
import ../rules/errand { Route, Runner, longest_errand }
import ../rules/floor { Point, distance, knot }
import ../rules/game { pair }
import ../rules/luring { has_gathered, is_perched, is_unscathed, lure_for }
import ../rules/room
import ../visit { Visit }
import ./by_hand { has_lost_nothing, is_free }

// In any room, one sock is enough to fetch any one marble and bring it to the kitchen unhugged.
pub fn bring_to_kitchen(seed: u32, number: Size) -> Visit {
  claim result.game.has_arrived() and result.game.hugs == 0 and result.game.throws <= 1
  claim if number < 3 { result.marbles[number].whereabouts == :pocketed }
  claim not result.race.is_practice
  claim terminates

  var visit = Visit(seed)
  if number < visit.marbles.size { fetch(edit visit, number) }
  by_hand.go_on(edit visit, visit.game.room.hops.size, :space)
  visit
}

fn fetch(edit visit: Visit, number: Size) {
  proved require number < visit.marbles.size and is_free(visit)
  proved require visit.game.player.perch <= visit.marbles[number].errand.from
  proved require visit.game.socks.size < pair
  claim is_free(visit) and visit.game.hugs == old visit.game.hugs
  claim visit.race.is_practice == old visit.race.is_practice
  claim visit.game.throws <= old visit.game.throws + 1
  claim visit.keeps_marbles(old visit) and visit.marbles[number].whereabouts == :pocketed

  errand = visit.marbles[number].errand
  by_hand.go_on(edit visit, errand.from, :space)
  by_hand.gather_heap(edit visit, errand.aim)

  // It may have been picked up on the way here.
  if visit.marbles[number].whereabouts == :pocketed { return }
  set_off(edit visit, number)
  run_errand(edit visit, number)
}

spec fn route_to(visit: Visit, number: Size) -> Route {
  require number < visit.marbles.size

  (marble, perches) = (visit.marbles[number], visit.game.room.perches)
  lure = perches[marble.errand.from].reach_for(marble.errand.aim)
  Route { lure, marble: marble.at, refuge: perches[marble.errand.refuge] }
}

// You're just where the check of the errand expected you to be, this many ticks into it.
spec fn is_fetching(visit: Visit, number: Size, runner: Runner, ticks: Size) -> Bool {
  marble = visit.marbles.get(number) else return false
  is_as_planned = if runner.has_marble {
    marble.whereabouts == :carried
      and visit.game.room.perches[marble.errand.refuge].holds(runner.goal)
  } else {
    marble.whereabouts == :lying
      and runner.goal == marble.at
      and every other in visit.marbles { other.at != marble.at or other.whereabouts != :carried }
  }

  is_as_planned
    and visit.is_told(:run(runner.goal))
    and is_on_errand(visit.game, route_to(visit, number), runner, ticks)
}

spec fn starter(visit: Visit, number: Size) -> Runner {
  require number < visit.marbles.size

  Runner { at: visit.game.player.at, goal: visit.marbles[number].at }
}

fn set_off(edit visit: Visit, number: Size) {
  spec marble = old visit.marbles[number]
  proved require number < visit.marbles.size and marble.whereabouts == :lying
  proved require is_free(visit) and is_perched(visit.game, marble.errand.from)
  proved require has_gathered(visit.game, lure_for(visit.game, marble.errand.aim))
  proved require visit.game.socks.size < pair
  claim visit.keeps_marbles(old visit) and is_fetching(visit, number, starter(visit, number), 0)
  claim visit.game.hugs == old visit.game.hugs
    and visit.race.is_practice == old visit.race.is_practice
  claim visit.game.throws == old visit.game.throws + 1

  spec route = route_to(visit, number)
  visit.hear(:throw(visit.game.player.toe))

  // The marble lies in the bare ring, so it shows.
  proof bare_ring.settling_leaves_a_ring(visit.game.carpet, route.lure)
  proof bare_ring.ring_is_safe(visit.game.carpet, room.Ring { lure: route.lure }, route.marble)
  prove is_on_errand(visit.game, route, starter(visit, number), 0)
  press_marble(edit visit, number)
}

fn press_marble(edit visit: Visit, number: Size) {
  spec marble = old visit.marbles[number]
  proved require number < visit.marbles.size and marble.whereabouts == :lying
  proved require every at in visit.game.carpet.places { distance(at, marble.at) > room.touching }
  claim visit.is_told(:run(marble.at))
  claim identical(visit.game, old visit.game) and identical(visit.marbles, old visit.marbles)

  prove visit.marbles[number].is_pressed(visit.game, visit.marbles[number].at)
  visit.hear(:press(visit.marbles[number].at))
}

fn run_errand(edit visit: Visit, number: Size) {
  proved require number < visit.marbles.size
    and is_fetching(visit, number, starter(visit, number), 0)
  claim has_lost_nothing(visit, old visit) and is_free(visit)
  claim visit.marbles[number].whereabouts == :pocketed

  spec var runner = starter(visit, number)
  for ticks in 0..longest_errand {
    invariant is_fetching(visit, number, runner, ticks)

    spec next = runner.next(visit.game.room.perches, route_to(visit, number))
    take_step(edit visit, number, proof_only(runner), ticks)
    spec runner = next
    if visit.marbles[number].whereabouts == :pocketed { return }
  }
}

fn take_step(edit visit: Visit, number: Size, runner: ProofOnly<Runner>, ticks: Size) {
  spec next = runner.next(old visit.game.room.perches, route_to(old visit, number))
  proved require ticks < longest_errand and runner.chased < room.longest_dash
  proved require is_fetching(visit, number, runner, ticks)
  claim has_lost_nothing(visit, old visit)
  claim if visit.marbles[number].whereabouts == :pocketed {
    is_free(visit)
  } else {
    is_fetching(visit, number, next, ticks + 1)
  }

  spec before = visit.game
  spec route = route_to(visit, number)
  marble = visit.marbles[number]
  prove visit.decided().is_told(:run(runner.goal))
  visit.tick()
  proof decoying.stays_on_errand(before, visit.game, route, runner, ticks)
  if marble.whereabouts == :lying and visit.marbles[number].whereabouts == :carried {
    by_hand.press_perch(edit visit, marble.errand.refuge)
  }
}
