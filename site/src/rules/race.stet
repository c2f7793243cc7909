// A visit's race against the kettle. It only watches the game, so the tufts take no notice of it.
import ./floor { ticks_per_second }
import ./game { Game }
import ./marbles { Marble, marble_count }
import ./room { Room }

// The kettle boils when the clock has this many ticks on it.
pub fn boiling_time(room: Room) -> Int {
  claim result == 8 * 30 * (room.perches.size - 1)

  8 * ticks_per_second * room.hops.size
}

// For each of a room's marbles, whether it's been brought to the kitchen.
pub type Haul = [Bool; marble_count]

// How things stood at the moment that you reached the kitchen.
pub data Finish {
  ticks: Int,
  beat_the_kettle: Bool,
  hugs: Int,
  socks_thrown: Int,
  socks_on: Int,
  marbles: Haul,
  is_practice: Bool,
} where ticks >= 0

// `ticks` are the clock's. It waits to be started, and stops in the kitchen.
pub type Race {
  pub readonly has_started: Bool = false,
  pub readonly ticks: Int = 0,
  pub readonly is_practice: Bool = false,
  pub readonly finish: Finish? = none,
}
  claim @ticks >= 0 and (@has_started or @ticks == 0)

pub fn Race.new() -> Race { Race {} }

pub fn Race.start(edit self) { @has_started = true }

pub fn Race.make_practice(edit self) {
  if @finish is none { @is_practice = true }
}

pub fn Race.has_boiled(self, room: Room) -> Bool { @ticks >= boiling_time(room) }

// Call this after each of the game's ticks.
pub fn Race.step(edit self, game: Game, marbles: [Marble]) {
  proved require marbles.size == marble_count

  if @finish is not none { return }
  if game.has_arrived() {
    @finish = Finish {
      ticks: @ticks,
      beat_the_kettle: not @has_boiled(game.room),
      hugs: game.hugs,
      socks_thrown: game.throws,
      socks_on: game.socks_on(),
      marbles: [marbles[0].is_pocketed(), marbles[1].is_pocketed(), marbles[2].is_pocketed()],
      is_practice: @is_practice,
    }
  } else if @has_started {
    @ticks += 1
  }
}
