// The proof that every room can be crossed without a sock. It plays the real game, very patiently.
import ./bare_ring { has_bare_ring }
import ./carpet { Carpet }
import ./floor { Point }
import ./game { Game }
import ./luring { has_gathered, is_luring, is_perched, is_unscathed, longest_wait, lure_for }
import ./perch
import ./player
import ./room { Dash, Ring, Room, Ticks }
import ./sock

pub fn cross(take room: Room, take carpet: Carpet) -> Game {
  claim result.has_arrived() and result.hugs == 0 and result.throws == 0
  claim terminates

  var game = Game(room, carpet)
  spec start = game
  for from in 0..game.room.hops.size {
    // Each hop starts from the perch that the last one reached, with no hug so far.
    invariant is_unscathed(game, start) and is_perched(game, from)

    wait_for_heap(edit game, from)
    dash(edit game, from)
  }

  game
}

fn wait_for_heap(edit game: Game, from: Size) {
  proved require from < game.room.hops.size and is_perched(game, from)
  claim is_unscathed(game, old game) and is_dashing(game, from, 0)

  aim = game.room.hops[from].aim
  for ticks in 0..longest_wait {
    invariant is_unscathed(game, old game) and is_perched(game, from)
    invariant is_luring(game, aim, ticks)

    spec before = game
    game.step(:reach(aim))
    proof luring.keeps_luring(before, game, aim, ticks)
  }

  proof may_dash(game, from)
}

fn dash(edit game: Game, from: Size) {
  proved require is_dashing(game, from, 0)
  claim is_unscathed(game, old game) and is_perched(game, from + 1)

  for ticks in 0..room.longest_dash {
    invariant is_unscathed(game, old game) and is_dashing(game, from, ticks)

    spec before = game
    game.step(:run(game.room.hops[from].landing))
    proof keeps_dashing(before, game, from, ticks)
    if game.player.perch != from { return }
  }
}

// You're this many ticks into the hop that the room was checked for, and the ring is still open.
pub spec fn is_dashing(game: Game, from: Size, ticks: Ticks) -> Bool {
  hop = game.room.hops.get(from) else return false
  lure = game.room.perches[from].reach_for(hop.aim)
  dash = Dash { lure, landing: hop.landing, from }
  game.player.perch == from
    and not game.is_hugged()
    and game.player.warm_spot == lure
    and game.player.warmth > player.head_start - ticks
    and sock.are_as_old_as(game.socks, sock.flat_age)
    and has_bare_ring(game.carpet, Ring.after(lure, ticks))
    and room.is_safe_dash(game.room.perches, dash, game.player.at, ticks)
}

pub proof fn may_dash(game: Game, from: Size) {
  require from < game.room.hops.size and game.player.perch == from
  require has_gathered(game, lure_for(game, game.room.hops[from].aim))
  claim is_dashing(game, from, 0)

  bare_ring.settling_leaves_a_ring(game.carpet, lure_for(game, game.room.hops[from].aim))
}

// The ring closes by one step, but the room was checked with that in mind.
pub proof fn keeps_dashing(before: Game, after: Game, from: Size, ticks: Ticks) {
  require from < before.room.hops.size and is_dashing(before, from, ticks)
  require after.is_one_tick_from(before, :run(before.room.hops[from].landing))
  claim is_unscathed(after, before) and ticks < room.longest_dash
  claim is_perched(after, from + 1) or is_dashing(after, from, ticks + 1)

  hop = before.room.hops[from]
  lure = lure_for(before, hop.aim)
  prove ticks < room.longest_dash
  runs_one_step(before, after, hop.landing)
  prove every thrown in after.socks { not thrown.is_tempting() }
  prove if ticks < player.head_start { after.lures().first() == lure }
  (ring, next) = (Ring.after(lure, ticks), Ring.after(lure, ticks + 1))
  bare_ring.ring_closes_slowly(before.carpet, after.carpet, after.lures(), ring, next)
  bare_ring.ring_is_safe(after.carpet, next, after.player.at)
  prove not after.is_touched()
}

pub proof fn runs_one_step(before: Game, after: Game, goal: Point) {
  spec underfoot = perch.find_underfoot(before.room.perches, after.player.at)

  require not before.is_hugged() and not before.has_arrived()
  require after.is_one_tick_from(before, :run(goal))

  claim after.player.at == floor.step(before.player.at, goal, player.pace)
  claim after.player.is_on_floor == (underfoot is none)
  claim after.player.perch == (underfoot else before.player.perch)
  claim after.player.warm_spot == before.player.warm_spot
  claim after.player.warmth == max(before.player.warmth - 1, 0)
}
