// A visit to one room: its game, and what's in charge of the player.
import ./controls { Controls, Steering }
import ./rules/floor { Point }
import ./rules/furnishing
import ./rules/game { Game }
import ./rules/loom
import ./weaves/design { Design }

pub type Input = press(Point) | drag(Point) | steer(Steering) | dash | rest | throw(Point)

pub type Visit { pub readonly seed: u32, pub readonly game: Game, controls: Controls = Controls() }

pub fn Visit.new(seed: u32) -> Visit {
  Visit { seed, game: Game(furnishing.furnish(seed), loom.weave(Design(seed).pattern())) }
}

pub fn Visit.hear(edit self, input: Input) {
  match input {
    :press(at) => @controls.press(@game, at)
    :drag(at) => @controls.drag(@game, at)
    :steer(steering) => @controls.steer(steering)
    :dash => @controls.dash(@game)
    :rest => @controls.rest()
    :throw(at) => @game.throw_sock(at)
  }
}

pub fn Visit.tick(edit self) { @game.step(@controls.next_order(@game)) }
