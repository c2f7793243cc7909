// Three marbles have been lost under each carpet, a little off the safe way across. They're only
// for the daring, and nothing but their rosette depends on them.
import random { Rng }
import ./errand { Errand }
import ./floor { Point, distance, knot }
import ./furnishing
import ./game { Game }
import ./player { grasp }
import ./room { Room }

pub const marble_count = 3

// A marble is only yours once you've carried it to a perch. A hug makes you drop it.
pub type Whereabouts = lying | carried | pocketed
pub data Marble { at: Point, errand: Errand, whereabouts: Whereabouts = :lying }

// Its errand is safe, and no press on a perch could be taken for a press on it.
pub spec fn Marble.is_fair(self, room: Room) -> Bool {
  errand.is_safe(room.perches, @at, @errand)
    and every perch in room.perches { perch.gap_to(@at) > grasp }
}

fn Marble.checked(room: Room, at: Point) -> Marble? {
  claim if result is some(marble) { marble.is_fair(room) and marble.whereabouts == :lying }

  if room.perches.any(perch => perch.gap_to(at) <= grasp) { return none }
  Marble { at, errand: try errand.find(room.perches, at) }
}

// A room as a visit finds it. All three marbles are there, so that their rosette can be won.
pub type Layout { pub readonly room: Room, pub readonly marbles: List<Marble> }
  where marbles.size == marble_count
  claim every marble in @marbles { marble.is_fair(@room) and marble.whereabouts == :lying }

pub fn Layout.new(seed: u32) -> Layout {
  Layout.checked(furnishing.furnish(seed), seed) else spare_layout
}

fn Layout.checked(take room: Room, seed: u32) -> Layout? {
  marbles = lose(room, seed)
  if marbles.size == marble_count { Layout { room, marbles } } else { none }
}

// This is for a room that has no place for one of its marbles, though none has been seen.
const spare_layout =
  Layout.checked(furnishing.spare_room, 1) else panic("the spare room lacks a marble")

// Each is farther out of the way than the last.
fn lose(room: Room, seed: u32) -> List<Marble> {
  claim every marble in result { marble.is_fair(room) and marble.whereabouts == :lying }

  var rng = random.stream(seed, 2)
  List
    .filled_by(marble_count, number => {
      from = number * (room.hops.size - 1) / marble_count
      hide(edit rng, room, from, detour: (22 + 8 * number) * knot)
    })
    .filter_map(marble => marble)
}

// It goes some way to one side of the gap after a perch, or failing that, in the middle of it.
fn hide(edit rng: Rng, room: Room, from: Size, detour: Int) -> Marble? {
  claim if result is some(marble) { marble.is_fair(room) and marble.whereabouts == :lying }

  start = room.perches[from].stand_near(room.hops[from].aim)
  end = room.perches[from + 1].stand_near(start)
  middle = floor.toward(start, end, distance(start, end) / 2)
  for _ in 0..400 {
    at = Point.nearest(
      middle.x + rng.between(-48, 48) * knot,
      middle.y + rng.between(-48, 48) * knot,
    )
    is_in_the_open = grasp < at.y < floor.breadth - grasp
      and room.perches.all(perch => perch.gap_to(at) > 18 * knot)
    if is_in_the_open and detour < distance(at, middle) < detour + 10 * knot {
      if Marble.checked(room, at) is some(marble) { return marble }
    }
  }

  Marble.checked(room, middle)
}

// A resting carpet has nearly 30 tufts this near to a marble. It shows once about two thirds of
// them have gone, so that a few stragglers don't stop you pressing it.
const covering = 3 * knot
const tufts_to_hide = 10

// Whether a press is on this marble, which has to be out from under the tufts.
pub fn Marble.is_pressed(self, game: Game, at: Point) -> Bool {
  @whereabouts == :lying
    and distance(@at, at) <= grasp
    and game.carpet.places.count(tuft => distance(tuft, @at) <= covering) < tufts_to_hide
}

pub fn Marble.is_pocketed(self) -> Bool { @whereabouts == :pocketed }

pub fn Marble.was_taken_from(self, at: Point) -> Bool {
  @whereabouts == :carried and distance(@at, at) <= grasp
}

// What one tick may do to a marble, where `game` is how that tick ended.
pub spec fn Marble.follows(self, before: Marble, game: Game) -> Bool {
  is_running = game.player.is_on_floor and not game.is_hugged()
  is_in_hand = before.whereabouts == :carried
    or (before.whereabouts == :lying and distance(@at, game.player.at) <= 8 * knot)
  is_won = before.whereabouts == :pocketed
    or (before.whereabouts == :carried and not game.player.is_on_floor)
  @at == before.at
    and @errand == before.errand
    and (@whereabouts == :carried) == (is_running and is_in_hand)
    and (@whereabouts == :pocketed) == is_won
}

// Call this after each of the game's ticks.
pub fn Marble.step(edit self, game: Game) {
  claim @follows(old self, game)

  @whereabouts = match @whereabouts {
    :lying
      if game.player.is_on_floor
        and not game.is_hugged()
        and distance(@at, game.player.at) <= grasp => :carried
    :carried if game.is_hugged() => :lying
    :carried if not game.player.is_on_floor => :pocketed
    else => @whereabouts
  }
}
