// What left_alone.stet and carrying.stet share: the courses that never take you off your perch.
import ../rules/crossing
import ../rules/floor { Point }
import ../rules/game { Game }
import ../rules/luring { is_perched }
import ../rules/perch { Perch }
import ../rules/player
import ../rules/room
import ../visit { Visit }

// You're on a perch, and your course won't take you off it, though it may dangle a foot. A run has
// to be for this perch's core, unless you're running on or in the kitchen, where it's replaced.
pub fn will_stay(visit: Visit) -> Bool {
  game = visit.game
  perch = game.room.perches[game.player.perch]
  not game.player.is_on_floor and match visit.controls.course {
    :told(:run(goal)) => game.has_arrived() or goal == perch.core_near(game.player.at)
    :told(:stay | :reach(_)) | :running_on(_) => true
  }
}

// A dash makes for the nearest part of a perch's core, and that's the same place all the way. So
// one that lands on the perch that it was for will stay there.
pub proof fn dash_keeps_its_goal(perch: Perch, at: Point) {
  spec goal = perch.core_near(at)
  claim perch.core_near(floor.step(at, goal, player.pace)) == goal
}

// A step toward the core of the perch that you're on leaves you on it, with the same goal.
pub proof fn walks_in(before: Game, after: Game, goal: Point) {
  spec perch = before.room.perches[before.player.perch]

  require not before.player.is_on_floor and not before.has_arrived()
  require goal == perch.core_near(before.player.at) and after.is_one_tick_from(before, :run(goal))

  claim is_perched(after, before.player.perch) and goal == perch.core_near(after.player.at)
  claim not after.player.is_dangling()

  // The goal stays put, and the step toward it lands on no other perch.
  dash_keeps_its_goal(perch, before.player.at)
  crossing.runs_one_step(before, after, goal)
  room.one_perch_holds(before.room, before.player.perch, after.player.at)
}
