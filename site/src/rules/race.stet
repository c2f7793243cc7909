// A visit's race against the kettle. It only watches the game, so the tufts take no notice of it.
import ./floor { ticks_per_second }
import ./game { Game }
import ./room { Room }

// The kettle boils when the clock has this many ticks on it.
pub fn boiling_time(room: Room) -> Int {
  claim result == 8 * 30 * (room.perches.size - 1)

  8 * ticks_per_second * room.hops.size
}

// `ticks` are the clock's. It waits to be started, and stops in the kitchen.
pub type Race { pub readonly has_started: Bool = false, pub readonly ticks: Int = 0 }
  claim @ticks >= 0 and (@has_started or @ticks == 0)

pub fn Race.new() -> Race { Race {} }

pub fn Race.start(edit self) { @has_started = true }

pub fn Race.has_boiled(self, room: Room) -> Bool { @ticks >= boiling_time(room) }

// Call this after each of the game's ticks.
pub fn Race.follow(edit self, game: Game) {
  if @has_started and not game.has_arrived() { @ticks += 1 }
}
