// A visit to one room: its game, and what's in charge of the player.
import ./controls { Controls, Steering }
import ./guide { Guide }
import ./rules/floor { Point }
import ./rules/furnishing
import ./rules/game { Game }
import ./rules/loom
import ./rules/marbles { Marble }
import ./weaves/design { Design }

pub type Input =
  | press(Point)
  | drag(Point)
  | steer(Steering)
  | dash
  | rest
  | throw(Point)
  | toggle_guide

pub type Visit {
  pub readonly seed: u32,
  pub readonly game: Game,
  pub readonly marbles: List<Marble>,
  controls: Controls = Controls(),
  pub readonly guide: Guide? = none,
}
  claim every marble in @marbles { marble.is_fair(@game.room) }
  // A marble that you bring to a perch is yours at once.
  claim every marble in @marbles {
    if marble.whereabouts == :carried { @game.player.is_on_floor }
  }

pub fn Visit.new(seed: u32) -> Visit {
  room = furnishing.furnish(seed)
  Visit {
    seed,
    marbles: marbles.lose(room, seed),
    game: Game(room, loom.weave(Design(seed).pattern())),
  }
}

pub fn Visit.is_lesson(self) -> Bool { @seed == 1 }

// Any input takes over from the guide.
pub fn Visit.hear(edit self, input: Input) {
  was_guided = @guide.take() is not none
  match input {
    :press(at) => @press(at)
    :drag(at) if @game.player.is_on_floor => @press(at)
    :drag(at) => @controls.drag_foot(at)
    :steer(steering) => @controls.steer(steering)
    :dash => @controls.dash(@game)
    :rest => @controls.give(:stay)
    :toggle_guide => if not was_guided { @guide = Guide {} }
    :throw(at) => @game.throw_sock(at)
  }
}

fn Visit.press(edit self, at: Point) {
  match @marbles.first_where(marble => marble.is_pressed(@game, at)) {
    some(marble) => @controls.give(:run(marble.at))
    none => @controls.press(@game, at)
  }
}

pub fn Visit.tick(edit self) {
  if @game.has_arrived() { @guide = none }
  if edit @guide is some(guide) { @controls.give(guide.next_order(@game)) }
  @game.step(@controls.next_order(@game))
  for edit marble in @marbles { marble.follow(@game) }

  // Someone who ran for a marble and has got it runs on to the next perch.
  if @marbles.any(marble => marble.whereabouts == :carried and @controls.order == :run(marble.at)) {
    @controls.dash(@game)
  }
}
