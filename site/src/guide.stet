// Plays by itself, to show that it can be done. It takes the route that crossing.stet proves safe,
// but dashes as soon as the carpet is still, without waiting as long as the proof does.
import ./rules/floor { Point }
import ./rules/game { Game }
import ./rules/player { Order }
import ./rules/sock
import ./rules/tuft { tuft_count }

pub data Guide { dashing_from: Size? = none }

pub fn Guide.next_order(edit self, game: Game) -> Order {
  hop = game.room.hops.get(game.player.perch) else return :stay
  if game.is_hugged() {
    @dashing_from = none
  } else if game.player.is_on_floor or is_ready(game, hop.aim) {
    @dashing_from = game.player.perch
  }

  if @dashing_from == game.player.perch { :run(hop.landing) } else { :reach(hop.aim) }
}

fn is_ready(game: Game, aim: Point) -> Bool {
  lure = game.room.perches[game.player.perch].reach_for(aim)
  if game.player.toe != lure or not game.player.is_dangling() { return false }
  if game.socks.any(thrown => thrown.age < sock.worn_out) { return false }

  lures = game.lures()
  for number in 0..tuft_count {
    if game.carpet.places[number] != game.carpet.goal(number, lures) { return false }
  }

  true
}
