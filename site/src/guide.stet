// Plays by itself, to show that it can be done. It takes the route that crossing.stet proves safe,
// but dashes as soon as the carpet is still. walkthroughs/guided.stet proves that that's safe too.
import ./rules/floor { Point }
import ./rules/game { Game }
import ./rules/luring
import ./rules/player { Order }
import ./rules/settling
import ./rules/sock
import ./rules/tuft { tuft_count }

pub data Guide { dashing_from: Size? = none }

pub fn Guide.next_order(edit self, game: Game) -> Order {
  // Wherever it was started, it runs from a perch only in a dash that began on a still carpet.
  claim if result is :run(_) and not game.player.is_on_floor { @dashing_from == game.player.perch }
  claim if @dashing_from is some(from) and @dashing_from != old @dashing_from {
    from == game.player.perch and is_ready(game, game.room.hops[from].aim)
  }

  hop = game.room.hops.get(game.player.perch) else return :stay
  if game.is_hugged() {
    @dashing_from = none
  } else if is_ready(game, hop.aim) {
    @dashing_from = game.player.perch
  }

  is_running = game.player.is_on_floor or @dashing_from == game.player.perch
  if is_running { :run(hop.landing) } else { :reach(hop.aim) }
}

// Whether the foot is out, and the carpet has come to rest around it.
pub fn is_ready(game: Game, aim: Point) -> Bool {
  claim result == luring.has_gathered(game, luring.lure_for(game, aim))

  lure = game.room.perches[game.player.perch].reach_for(aim)
  if game.player.toe != lure or not game.player.is_dangling() { return false }
  if game.socks.any(thrown => thrown.age < sock.flat_age) { return false }

  lures = game.lures()
  prove lures == [lure]
  proof settling.is_settled_when_still(game.carpet, lures)
  for number in 0..tuft_count {
    if game.carpet.places[number] != game.carpet.goal(number, lures) { return false }
  }

  true
}
