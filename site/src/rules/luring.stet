// The proof that a foot that's dangled for long enough gathers a heap and stills the carpet,
// wherever the tufts were and whatever had been thrown.
import ./floor { Point, distance }
import ./game { Game }
import ./player
import ./settling { is_settling, longest_walk }
import ./sock

// The foot gets out, then the reds and the blues settle, and then the golds do.
pub const longest_wait = 3 * longest_walk

// Since `start`, you haven't been hugged or thrown a sock.
pub spec fn is_unscathed(game: Game, start: Game) -> Bool {
  identical(game.room, start.room)
    and game.hugs == start.hugs
    and game.throws == start.throws
    and game.socks.size <= start.socks.size
}

pub spec fn is_perched(game: Game, on: Int) -> Bool {
  game.player.perch == on and not game.player.is_on_floor
}

pub spec fn lure_for(game: Game, aim: Point) -> Point {
  game.room.perches[game.player.perch].reach_for(aim)
}

pub spec fn is_poised(game: Game, lure: Point) -> Bool {
  you = game.player
  you.is_dangling()
    and not you.is_on_floor
    and you.toe == lure
    and you.warm_spot == lure
    and you.at == game.room.perches[you.perch].stand_near(lure)
}

// Your foot is the only lure, and every tuft has come to rest.
pub spec fn has_gathered(game: Game, lure: Point) -> Bool {
  is_poised(game, lure)
    and sock.are_as_old_as(game.socks, sock.flat_age)
    and is_settling(game.carpet, [lure], 2 * longest_walk)
}

// You've been reaching past the edge of your perch for this many ticks.
pub spec fn is_luring(game: Game, aim: Point, ticks: Int) -> Bool {
  lure = lure_for(game, aim)
  is_on_time = if ticks < longest_walk {
    distance(game.player.toe, lure) <= (longest_walk - ticks) * floor.least_progress
  } else {
    is_poised(game, lure)
  }

  is_on_time
    and not game.player.is_on_floor
    and not game.room.perches[game.player.perch].holds(lure)
    and sock.are_as_old_as(game.socks, ticks)
    and is_settling(game.carpet, [lure], ticks - longest_walk)
}

pub proof fn keeps_luring(before: Game, after: Game, aim: Point, ticks: Int) {
  require is_luring(before, aim, ticks) and after.is_one_tick_from(before, :reach(aim))
  claim is_luring(after, aim, ticks + 1)
  claim is_unscathed(after, before) and is_perched(after, before.player.perch)

  lure = lure_for(before, aim)
  prove is_perched(after, before.player.perch) and lure_for(after, aim) == lure
  prove floor.is_good_step(before.player.toe, after.player.toe, lure, player.pace)
  prove if after.player.toe == lure { is_poised(after, lure) }
  if ticks >= longest_walk {
    prove after.lures() == [lure]
    settling.keeps_settling(before.carpet, after.carpet, [lure], ticks - longest_walk)
  }
}
