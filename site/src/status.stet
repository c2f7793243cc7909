// What the page says about a game.
import ./rules/floor { ticks_per_second }
import ./rules/game { Game, pair }
import ./rules/race
import ./visit { Visit }

pub data Status {
  socks_left: Int = pair,
  hugs: Int = 0,
  marbles: Int = 0,
  seconds: Int = 0,
  kettle_seconds: Int? = none,
  has_boiled: Bool = false,
  has_arrived: Bool = false,
  is_guided: Bool = false,
  is_practice: Bool = false,
  advice: Text = "",
}

pub fn Status.of(visit: Visit) -> Status {
  game = visit.game
  Status {
    socks_left: game.socks_on(),
    hugs: game.hugs,
    marbles: visit.marbles.count(marble => marble.whereabouts == :pocketed),
    seconds: visit.race.ticks / ticks_per_second,
    kettle_seconds: race.boiling_time(game.room) / ticks_per_second,
    has_boiled: visit.race.has_boiled(game.room),
    has_arrived: game.has_arrived(),
    is_guided: visit.guide is not none,
    is_practice: visit.race.is_practice,
    advice: advice(visit),
  }
}

pub fn Status.clock(self) -> Text { in_minutes(@seconds) }

pub fn Status.kettle(self) -> Text? {
  "{if @has_boiled { "boiled" } else { "kettle" }} {in_minutes(try @kettle_seconds)}"
}

fn in_minutes(seconds: Int) -> Text { "{seconds / 60}:{(seconds % 60).zero_pad(2)}" }

// This is the longest advice, so the page keeps room for it.
pub const lesson = "Reach the kitchen without a hug. Press the white target to dangle a foot, and lure the carpet aside."

const endearments = [
  "Got you! The carpet loves you.",
  "They missed you so much.",
  "It only takes one, and it brought friends.",
  "This is the best day of their lives.",
]

fn advice(visit: Visit) -> Text {
  game = visit.game
  next = game.room.perches.get(game.player.perch + 1)
    else return "You made it. The carpet misses you already."
  if game.is_hugged() {
    endearments[(game.hugs - 1) % endearments.size]
  } else if visit.guide is not none {
    "Dangle to one side, wait for the blues, and dash. Press the floor to take over."
  } else if game.player.is_on_floor {
    "Run! Drag to steer."
  } else if game.player.is_dangling() {
    "When the way is bare, press the {next.kind.title} to dash for it, or a marble to risk a detour."
  } else if visit.is_lesson() {
    lesson
  } else {
    "Press the carpet to dangle a foot. Lure the tufts aside from the way to the {next.kind.title}."
  }
}
