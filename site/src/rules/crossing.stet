// The proof that every room can be crossed without a sock. It plays the real game, very patiently.
import ./bare_ring { has_bare_ring }
import ./carpet { Carpet }
import ./floor { Point, distance }
import ./game { Game }
import ./perch
import ./player
import ./room { Dash, Room }
import ./settling { is_settling, longest_walk }

pub fn cross(take room: Room, take carpet: Carpet) -> Game {
  claim result.has_arrived() and result.hugs == 0 and result.socks.is_empty()
  claim terminates

  var game = Game(room, carpet)
  spec start = game
  for from in 0..game.room.hops.size {
    // Each hop starts from the perch that the last one reached, with no hug so far.
    invariant is_perched(game, start.room, from)

    stretch_out(edit game, from)
    wait_for_heap(edit game, from)
    dash(edit game, from)
  }

  game
}

spec fn is_unscathed(game: Game, room: Room) -> Bool {
  identical(game.room, room) and game.hugs == 0 and not game.is_hugged() and game.socks.is_empty()
}

spec fn is_perched(game: Game, room: Room, on: Int) -> Bool {
  is_unscathed(game, room) and game.player.perch == on and not game.player.is_on_floor
}

spec fn lure_for(room: Room, from: Size) -> Point {
  room.perches[from].reach_for(room.hops[from].aim)
}

spec fn is_poised(game: Game, from: Size) -> Bool {
  lure = lure_for(game.room, from)
  game.player.at == game.room.perches[from].stand_near(lure) and is_warm(game, lure, 0)
}

spec fn is_warm(game: Game, lure: Point, ticks: Int) -> Bool {
  game.player.warm_spot == lure and game.player.warmth > player.head_start - ticks
}

fn stretch_out(edit game: Game, from: Size) {
  spec lure = lure_for(old game.room, from)
  proved require from < game.room.hops.size and is_perched(game, game.room, from)
  claim is_perched(game, old game.room, from) and game.player.toe == lure

  for ticks in 0..longest_walk {
    // You stay safely on the perch while your foot gets steadily nearer.
    invariant is_perched(game, old game.room, from)
    invariant distance(game.player.toe, lure) <= (longest_walk - ticks) * floor.least_progress

    dangle(edit game, from)
  }
}

fn wait_for_heap(edit game: Game, from: Size) {
  spec lure = lure_for(old game.room, from)
  proved require from < game.room.hops.size and is_perched(game, game.room, from)
  proved require game.player.toe == lure_for(game.room, from)
  claim is_perched(game, old game.room, from) and is_poised(game, from)
  claim has_bare_ring(game.carpet, lure, 0)

  for ticks in 0..2 * longest_walk {
    // You hold still.
    invariant is_perched(game, old game.room, from)
    invariant game.player.toe == lure and (ticks == 0 or is_poised(game, from))

    // Meanwhile every tuft closes in on its resting place.
    invariant is_settling(game.carpet, [lure], ticks)

    spec before = game.carpet
    dangle(edit game, from)
    prove game.lures() == [lure]
    proof settling.keeps_settling(before, game.carpet, [lure], ticks)
  }

  proof bare_ring.settling_leaves_a_ring(game.carpet, lure)
}

fn dangle(edit game: Game, from: Size) {
  spec lure = lure_for(old game.room, from)
  proved require from < game.room.hops.size and is_perched(game, game.room, from)
  claim is_perched(game, old game.room, from)
  claim floor.is_good_step(old game.player.toe, game.player.toe, lure, player.pace)
  claim if game.player.toe == lure { is_poised(game, from) }
  claim game.carpet.is_one_step_from(old game.carpet, game.lures())

  game.step(:reach(game.room.hops[from].aim))
}

fn dash(edit game: Game, from: Size) {
  spec lure = lure_for(old game.room, from)
  proved require from < game.room.hops.size and is_perched(game, game.room, from)
  proved require is_poised(game, from) and has_bare_ring(game.carpet, lure_for(game.room, from), 0)
  claim is_perched(game, old game.room, from + 1)

  landing = game.room.hops[from].landing
  for ticks in 0..room.longest_dash {
    invariant is_unscathed(game, old game.room) and game.player.perch == from
    invariant is_warm(game, lure, ticks) and has_bare_ring(game.carpet, lure, ticks)
    invariant room.is_safe_dash(
      game.room.perches,
      Dash { lure, landing, from },
      game.player.at,
      ticks,
    )

    // The ring closes by one step, but the room was checked with that in mind.
    spec before = game.carpet
    run(edit game, landing)
    proof bare_ring.ring_closes_slowly(before, game.carpet, game.lures(), lure, ticks)
    proof bare_ring.ring_is_safe(game.carpet, lure, ticks + 1, game.player.at)
    if game.player.perch == from + 1 { return }
  }
}

fn run(edit game: Game, landing: Point) {
  spec next = floor.step(old game.player.at, landing, player.pace)
  spec underfoot = perch.find_underfoot(old game.room.perches, next)
  proved require is_unscathed(game, game.room) and not game.has_arrived()
  claim identical(game.room, old game.room) and game.socks.is_empty()
  claim is_unscathed(game, game.room) or game.is_touched()
  claim game.player.at == next
  claim game.player.is_on_floor == (underfoot is none)
  claim game.player.perch == (underfoot else old game.player.perch)
  claim game.player.warm_spot == old game.player.warm_spot
    and game.player.warmth >= old game.player.warmth - 1
  claim game.carpet.is_one_step_from(old game.carpet, game.lures())

  game.step(:run(landing))
}
