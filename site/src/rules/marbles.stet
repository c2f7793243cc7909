// Three marbles have been lost under each carpet, a little off the safe way across. They're only
// for the daring, and nothing else in the game depends on them.
import random { Rng }
import ./floor { Point, distance, knot }
import ./game { Game }
import ./room { Room }

pub const marble_count = 3

// You pick a marble up from this far away.
const grasp = 8 * knot

// A marble is only yours once you've carried it to a perch. A hug makes you drop it.
pub type Whereabouts = lying | carried | pocketed
pub data Marble { at: Point, whereabouts: Whereabouts = :lying }

// Each is farther out of the way than the last.
pub fn lose(room: Room, seed: u32) -> List<Marble> {
  var rng = random.stream(seed, 2)
  List.filled_by(marble_count, number => {
    from = number * (room.hops.size - 1) / marble_count
    Marble { at: hiding_place(edit rng, room, from, detour: (22 + 8 * number) * knot) }
  })
}

// This is some way to one side of the gap after a perch, or failing that, in the middle of it.
fn hiding_place(edit rng: Rng, room: Room, from: Size, detour: Int) -> Point {
  start = room.perches[from].stand_near(room.hops[from].aim)
  end = room.perches[from + 1].stand_near(start)
  middle = floor.toward(start, end, distance(start, end) / 2)
  for _ in 0..400 {
    at = Point.nearest(
      middle.x + rng.between(-48, 48) * knot,
      middle.y + rng.between(-48, 48) * knot,
    )
    is_in_the_open = grasp < at.y < floor.breadth - grasp
      and room.perches.all(perch => perch.gap_to(at) > 18 * knot)
    if is_in_the_open and detour < distance(at, middle) < detour + 10 * knot { return at }
  }

  middle
}

// Whether a press is on this marble, which has to be out from under the tufts.
pub fn Marble.is_pressed(self, game: Game, at: Point) -> Bool {
  @whereabouts == :lying
    and distance(@at, at) <= grasp
    and game.carpet.places.count(tuft => distance(tuft, @at) <= 3 * knot) < 10
}

pub fn Marble.follow(edit self, game: Game) {
  @whereabouts = match @whereabouts {
    :lying
      if game.player.is_on_floor
        and not game.is_hugged()
        and distance(@at, game.player.at) <= grasp => :carried
    :carried if game.is_hugged() => :lying
    :carried if not game.player.is_on_floor => :pocketed
    else => @whereabouts
  }
}
