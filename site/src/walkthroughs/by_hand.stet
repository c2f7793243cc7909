// The proof that every room can be crossed by the presses and keys that a player has.
import ../guide
import ../rules/crossing { is_dashing }
import ../rules/floor { Point }
import ../rules/luring { has_gathered, is_luring, is_perched, is_unscathed, lure_for }
import ../rules/perch { find_underfoot }
import ../rules/player
import ../rules/room
import ../visit { Visit }

pub type WayToDash = space | press_on_next_perch

// Only inputs and ticks can change a Visit, so there's nothing here that a player couldn't do.
pub fn cross(seed: u32, way: WayToDash) -> Visit {
  claim result.game.has_arrived() and result.game.hugs == 0 and result.game.throws == 0
  claim perch.kitchen.holds(result.game.player.at) and not result.race.is_practice

  var visit = Visit(seed)
  go_on(edit visit, visit.game.room.hops.size, way)
  visit
}

// You're never stuck. Whatever has happened, you can get from your perch to any later one with no
// hug and without throwing a sock.
pub fn go_on(edit visit: Visit, to: Size, way: WayToDash) {
  proved require not visit.game.player.is_on_floor
  proved require visit.game.player.perch <= to < visit.game.room.perches.size
  claim has_lost_nothing(visit, old visit) and is_perched(visit.game, to)
  claim is_free(visit) or identical(visit, old visit)
  claim terminates

  for from in visit.game.player.perch..to {
    invariant has_lost_nothing(visit, old visit)
    invariant is_perched(visit.game, from) and (is_free(visit) or identical(visit, old visit))

    gather_heap(edit visit, visit.game.room.hops[from].aim)
    dash(edit visit, from, way)
  }
}

pub spec fn has_lost_nothing(visit: Visit, start: Visit) -> Bool {
  is_unscathed(visit.game, start.game)
    and visit.keeps_marbles(start)
    and visit.race.is_practice == start.race.is_practice
}

// You're on a perch, with Show me off and no arrow key held.
pub spec fn is_free(visit: Visit) -> Bool {
  not visit.game.player.is_on_floor and visit.guide is none and visit.controls.steering is none
}

// Dangles a foot, and waits until the carpet is still.
pub fn gather_heap(edit visit: Visit, aim: Point) {
  spec start = old visit.game
  proved require not start.player.is_on_floor and find_underfoot(start.room.perches, aim) is none
  proved require not start.room.perches[start.player.perch].holds(lure_for(start, aim))
  claim has_lost_nothing(visit, old visit) and is_perched(visit.game, start.player.perch)
  claim is_free(visit) and has_gathered(visit.game, lure_for(start, aim))

  dangle(edit visit, aim)
  for ticks in 0..luring.longest_wait {
    invariant has_lost_nothing(visit, old visit)
    invariant is_perched(visit.game, old visit.game.player.perch)
    invariant visit.is_told(:reach(aim)) and is_luring(visit.game, aim, ticks)

    if guide.is_ready(visit.game, aim) { return }
    spec before = visit.game
    visit.tick()
    proof luring.keeps_luring(before, visit.game, aim, ticks)
  }
}

// A press on a marble would run for it, so if one shows there, the foot is dragged out.
fn dangle(edit visit: Visit, aim: Point) {
  proved require not visit.game.player.is_on_floor
  proved require find_underfoot(visit.game.room.perches, aim) is none
  claim visit.is_told(:reach(aim)) and identical(visit.game, old visit.game)

  prove not visit.game.room.perches[visit.game.room.hops.size].holds(aim)
  if visit.marbles.any(marble => marble.is_pressed(visit.game, aim)) {
    press_perch(edit visit, visit.game.player.perch)
    visit.hear(:drag(aim))
  } else {
    visit.hear(:press(aim))
  }
}

pub fn press_perch(edit visit: Visit, number: Size) {
  spec game = old visit.game
  proved require number < visit.game.room.perches.size
  claim identical(visit.game, game) and identical(visit.marbles, old visit.marbles)
  claim if is_perched(game, number) or game.is_hugged() or game.has_arrived() {
    visit.guide is none and visit.controls.steering is none and visit.controls.order() is :reach(_)
  } else {
    visit.is_told(:run(game.room.perches[number].core_near(game.player.at)))
  }

  centre = visit.game.room.perches[number].centre
  prove every marble in visit.marbles { not marble.is_pressed(visit.game, centre) } by {
    prove visit.game.room.perches[number].gap_to(marble.at) > player.grasp
  }

  proof room.one_perch_holds(visit.game.room, number, centre)
  visit.hear(:press(centre))
}

fn press_space(edit visit: Visit) {
  spec game = old visit.game
  proved require is_free(visit) and not game.has_arrived()
  claim identical(visit.game, game)
  claim visit.is_told(:run(game.room.perches[game.player.perch + 1].core_near(game.player.at)))

  spec next = visit.game.player.perch + 1
  proof room.one_perch_holds(visit.game.room, next, visit.game.room.perches[next].centre)
  visit.hear(:dash)
}

// A run for a perch goes on, even if it passes over a marble.
pub fn keep_running(edit visit: Visit, to: Size, goal: Point) {
  proved require to < visit.game.room.perches.size and visit.game.room.perches[to].holds(goal)
  proved require visit.is_told(:run(goal))
    and not (visit.game.is_hugged() or visit.game.has_arrived())
  claim visit.is_told(:run(goal)) and visit.game.is_one_tick_from(old visit.game, :run(goal))

  prove visit.decided().is_told(:run(goal))
  visit.tick()
  prove every marble in visit.marbles { visit.game.room.perches[to].gap_to(marble.at) > 0 }
}

fn dash(edit visit: Visit, from: Size, way: WayToDash) {
  proved require from < visit.game.room.hops.size and is_perched(visit.game, from)
  proved require has_gathered(visit.game, lure_for(visit.game, visit.game.room.hops[from].aim))
  proved require is_free(visit)
  claim has_lost_nothing(visit, old visit) and is_perched(visit.game, from + 1)
  claim is_free(visit)

  landing = visit.game.room.hops[from].landing
  proof crossing.may_dash(visit.game, from)
  prove room.can_be_pressed(visit.game.room.perches, from, visit.game.room.hops[from])
  prove landing == visit.game.room.perches[from + 1].core_near(visit.game.player.at)
  prove visit.game.room.perches[from + 1].holds(landing)
  match way {
    :space => press_space(edit visit)
    :press_on_next_perch => press_perch(edit visit, from + 1)
  }

  for ticks in 0..room.longest_dash {
    invariant has_lost_nothing(visit, old visit) and is_dashing(visit.game, from, ticks)
    invariant visit.is_told(:run(landing))

    spec before = visit.game
    keep_running(edit visit, from + 1, landing)
    proof crossing.keeps_dashing(before, visit.game, from, ticks)
    if visit.game.player.perch != from { return }
  }
}
