// The proof that Show me crosses every room.
import ../guide { Guide }
import ../rules/crossing { is_dashing }
import ../rules/luring { has_gathered, is_luring, is_perched, is_unscathed, lure_for }
import ../rules/room
import ../visit { Visit }

// From any perch, whatever has happened so far, Show me gets you to the kitchen with no hug and
// without throwing a sock.
pub fn cross(edit visit: Visit) {
  proved require not visit.game.player.is_on_floor and visit.guide is none
  claim visit.game.has_arrived() and not visit.game.player.is_on_floor
  claim visit.game.hugs == old visit.game.hugs and visit.game.throws == old visit.game.throws
  claim terminates

  visit.hear(:toggle_guide)
  for from in visit.game.player.perch..visit.game.room.hops.size {
    invariant is_unscathed(visit.game, old visit.game) and is_waiting(visit, from)

    watch_hop(edit visit, from)
  }
}

spec fn is_waiting(visit: Visit, on: Int) -> Bool {
  is_perched(visit.game, on) and visit.guide is some(guide) and guide.dashing_from != on
}

fn watch_hop(edit visit: Visit, from: Size) {
  proved require from < visit.game.room.hops.size and is_waiting(visit, from)
  claim is_unscathed(visit.game, old visit.game) and is_waiting(visit, from + 1)

  aim = visit.game.room.hops[from].aim
  for ticks in 0..luring.longest_wait {
    invariant is_unscathed(visit.game, old visit.game) and is_waiting(visit, from)
    invariant is_luring(visit.game, aim, ticks)

    if guide.is_ready(visit.game, aim) { break }
    spec before = visit.game
    tick(edit visit, from)
    proof luring.keeps_luring(before, visit.game, aim, ticks)
  }

  proof crossing.may_dash(visit.game, from)
  for ticks in 0..room.longest_dash {
    invariant is_unscathed(visit.game, old visit.game) and is_dashing(visit.game, from, ticks)
    invariant visit.guide is not none and will_run(visit, from)

    spec before = visit.game
    tick(edit visit, from)
    proof crossing.keeps_dashing(before, visit.game, from, ticks)
    if visit.game.player.perch != from { return }
  }
}

spec fn will_run(visit: Visit, from: Size) -> Bool {
  hop = visit.game.room.hops.get(from) else return false
  visit.guide == Guide { dashing_from: from }
    or has_gathered(visit.game, lure_for(visit.game, hop.aim))
}

fn tick(edit visit: Visit, from: Size) {
  spec hop = old visit.game.room.hops[from]
  proved require from < visit.game.room.hops.size and visit.game.player.perch == from
  proved require visit.guide is not none and not visit.game.is_hugged()
  proved require will_run(visit, from) or not visit.game.player.is_on_floor
  claim if will_run(old visit, from) {
    visit.game.is_one_tick_from(old visit.game, :run(hop.landing))
      and visit.guide == Guide { dashing_from: from }
  } else {
    visit.game.is_one_tick_from(old visit.game, :reach(hop.aim)) and visit.guide == old visit.guide
  }

  visit.tick()
}
