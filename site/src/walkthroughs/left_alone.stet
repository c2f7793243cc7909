// The proof that the pattern comes back when you take your hands off the controls. Your last order
// still stands then, so it has to be shown never to put a foot out again.
import ../rules/floor { Point, distance }
import ../rules/game { Game }
import ../rules/peace { is_calming }
import ../rules/player { Order }
import ../rules/settling { longest_walk }
import ../visit { Visit }
import ./staying { will_stay }

// This asks more than `will_stay`: no foot will be put out, no arrow steers, and Show me is off or
// has finished. A hug will do too, since it ends on a perch with no order.
pub fn is_idle(visit: Visit) -> Bool {
  game = visit.game
  perch = game.room.perches[game.player.perch]
  will_dangle = visit.controls.order() is :reach(aim) and not perch.holds(aim)
  is_at_ease = will_stay(visit) and not will_dangle and visit.controls.steering is none
  (visit.guide is none or game.has_arrived()) and (game.is_hugged() or is_at_ease)
}

// The first 67 seconds are for your foot to come in, at the least pace that a step is sure of.
pub fn walk_away(edit visit: Visit) {
  proved require is_idle(visit)
  claim visit.game.carpet.is_home() and visit.game.carpet.tufts == old visit.game.carpet.tufts
  claim visit.game.hugs == old visit.game.hugs and is_idle(visit)

  let_foot_come_in(edit visit)
  for ticks in 0..77 * floor.ticks_per_second {
    // Your foot stays in, so the carpet goes on calming down.
    invariant way_in(visit) == 0 and is_calming(visit.game, ticks)

    spec before = visit
    tick(edit visit)
    proof peace.keeps_calming(before.game, visit.game, before.decided().controls.order(), ticks)
  }
}

// X leaves you idle on any perch.
pub fn pull_foot_in(edit visit: Visit) {
  claim if not old visit.game.player.is_on_floor { is_idle(visit) }

  visit.hear(:rest)
}

spec fn is_same_game(visit: Visit, start: Visit) -> Bool {
  visit.game.carpet.tufts == start.game.carpet.tufts and visit.game.hugs == start.game.hugs
}

// How far your foot may still go while it's stretched out. In the kitchen, a run becomes a stroll.
spec fn way_in(visit: Visit) -> Int {
  if visit.game.is_hugged() { return 0 }
  match visit.controls.order() {
    :reach(aim) => distance(visit.game.player.toe, aim)
    :run(_) if visit.game.has_arrived() => floor.diagonal + floor.least_progress
    else => 0
  }
}

fn let_foot_come_in(edit visit: Visit) {
  proved require is_idle(visit)
  claim is_idle(visit) and is_same_game(visit, old visit) and way_in(visit) == 0

  for ticks in 0..longest_walk + 1 {
    invariant way_in(visit) <= (longest_walk + 1 - ticks) * floor.least_progress

    tick(edit visit)
  }
}

fn tick(edit visit: Visit) {
  proved require is_idle(visit)
  claim visit.game.is_one_tick_from(old visit.game, (old visit).decided().controls.order())
  claim is_idle(visit) and is_same_game(visit, old visit)
  claim way_in(visit) <= max(way_in(old visit) - floor.least_progress, 0)
  claim old visit.game.is_hugged() or not visit.game.player.is_on_floor
  claim if way_in(old visit) == 0 { not visit.game.player.is_dangling() }

  spec before = visit.game
  spec order = visit.decided().controls.order()
  visit.tick()
  prove before.is_hugged() or order is not :run(_) or not before.has_arrived()
  proof {
    if not before.is_hugged() { takes_idle_step(before, visit.game, order) }
  }
}

// This is one tick of an idle visit. Its order has been chosen, so any run is for this perch.
proof fn takes_idle_step(before: Game, after: Game, order: Order) {
  spec perch = before.room.perches[before.player.perch]

  require not before.player.is_on_floor and after.is_one_tick_from(before, order)
  require match order {
    :stay => true
    :reach(aim) => perch.holds(aim)
    :run(goal) => not before.has_arrived() and goal == perch.core_near(before.player.at)
  }

  claim not after.player.is_on_floor and after.player.perch == before.player.perch
  claim if order is :run(goal) { goal == perch.core_near(after.player.at) }
  claim if order is :reach(aim) {
    floor.is_good_step(before.player.toe, after.player.toe, aim, player.pace)
      and (after.player.toe != aim or not after.player.is_dangling())
  } else {
    not after.player.is_dangling()
  }

  if order is :reach(aim) {
    prove before.room.perches[before.player.perch].reach_for(aim) == aim
  }

  if order is :run(goal) { staying.walks_in(before, after, goal) }
}
