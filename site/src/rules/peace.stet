// The proof that a game that's left alone gets its pattern back. Any hug has to end first, the warm
// spot has to cool, and the socks have to go flat.
import ./floor
import ./game { Game, hug_length }
import ./player { Order }
import ./settling { is_settling }
import ./sock

// If you stay put on a perch or in a hug, every tuft is on its own knot 77 seconds later.
pub fn stay_put(edit game: Game) {
  proved require game.is_hugged() or not game.player.is_on_floor
  claim game.carpet.is_home() and game.carpet.tufts == old game.carpet.tufts
  claim game.hugs == old game.hugs and not game.player.is_on_floor

  for ticks in 0..77 * floor.ticks_per_second {
    // The lures run out one by one, and then the tufts get steadily nearer to home.
    invariant is_calming(game, ticks)

    spec before = game
    game.step(:stay)
    proof keeps_calming(before, game, :stay, ticks)
  }
}

// A sock outlasts every other lure, so the walk home is counted from when the last one is flat.
pub spec fn is_calming(game: Game, ticks: Int) -> Bool {
  is_letting_go = if game.is_hugged() {
    game.hug_left <= hug_length - ticks
  } else {
    not game.player.is_on_floor and game.player.warmth <= max(player.head_start + 1 - ticks, 0)
  }

  is_letting_go
    and sock.are_as_old_as(game.socks, ticks)
    and is_settling(game.carpet, [], ticks - sock.flat_age)
}

// Any order will do, if it keeps both of your feet on the perch.
pub proof fn keeps_calming(before: Game, after: Game, order: Order, ticks: Int) {
  require is_calming(before, ticks) and after.is_one_tick_from(before, order)
  require before.is_hugged() or not (after.player.is_on_floor or after.player.is_dangling())
  claim is_calming(after, ticks + 1)

  prove sock.are_as_old_as(after.socks, ticks + 1)

  if ticks >= sock.flat_age {
    prove every thrown in after.socks { not thrown.is_tempting() }
    prove after.lures() == []
    settling.keeps_settling(before.carpet, after.carpet, [], ticks - sock.flat_age)
  }
}
