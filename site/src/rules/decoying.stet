// The proof that nothing touches you on an errand that's called safe.
import ./bare_ring { has_bare_ring }
import ./crossing
import ./errand { Route, Runner, is_safe_run, longest_errand }
import ./game { Game }
import ./luring { is_unscathed }
import ./player
import ./room
import ./sock

// The newest sock was thrown at your foot this many ticks ago. It lands before the spot is cold.
pub spec fn has_decoy(game: Game, route: Route, ticks: Size) -> Bool {
  game.socks.size >= 1
    and game.socks[0].to == route.lure
    and game.socks[0].age == ticks
    and game.player.warm_spot == route.lure
    and game.player.warmth > player.head_start - ticks
    and every older in 1..game.socks.size { game.socks[older].age == sock.flat_age }
}

pub spec fn is_on_errand(game: Game, route: Route, runner: Runner, ticks: Size) -> Bool {
  game.player.at == runner.at
    and not game.is_hugged()
    and not game.has_arrived()
    and has_decoy(game, route, ticks)
    and has_bare_ring(game.carpet, route.ring(runner))
    and is_safe_run(game.room.perches, route, runner, ticks)
}

pub proof fn stays_on_errand(before: Game, after: Game, route: Route, runner: Runner, ticks: Size) {
  spec next = runner.next(before.room.perches, route)

  require ticks < longest_errand and runner.chased < room.longest_dash
  require is_on_errand(before, route, runner, ticks)
  require after.is_one_tick_from(before, :run(runner.goal))

  claim is_unscathed(after, before) and not after.is_hugged()
  claim (runner.has_marble and not after.player.is_on_floor)
    or is_on_errand(after, route, next, ticks + 1)

  crossing.runs_one_step(before, after, runner.goal)
  decoy_holds_the_heap(after, route, ticks + 1)
  (ring, next_ring) = (route.ring(runner), route.ring(runner.next(before.room.perches, route)))
  bare_ring.ring_closes_slowly(before.carpet, after.carpet, after.lures(), ring, next_ring)
  bare_ring.ring_is_safe(after.carpet, next_ring, after.player.at)

  // The errand was checked against that same ring, so your feet are in it.
  prove not after.is_touched()
}

proof fn decoy_holds_the_heap(game: Game, route: Route, ticks: Size) {
  require ticks <= longest_errand and has_decoy(game, route, ticks)
  claim game.lures().first() == route.lure
  claim game.player.is_on_floor or every lure in game.lures() { lure == route.lure }
}
