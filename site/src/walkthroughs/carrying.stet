// The proof that a run which turns by itself at a marble never takes you off a perch afterward.
import ../controls { Steering }
import ../rules/floor { Point, distance, knot }
import ../rules/luring { is_perched }
import ../visit { Visit }

// What may happen without your giving a new order. A `wobble` is a drag on the marble's place.
pub type Happening = tick | wobble(Point) | throw(Point) | let_go_of_arrows

// This plays one tick of a run for a marble. If that picks it up, it goes through what happens
// next, and returns the first perch that you stand on.
pub fn run_on(edit visit: Visit, number: Size, happenings: [Happening]) -> Size? {
  proved require number < visit.marbles.size and visit.is_told(:run(visit.marbles[number].at))
  claim if result is some(first) { is_perched(visit.game, first) }

  visit.tick()
  if visit.marbles[number].whereabouts != :carried { return none }

  var first: Size? = none
  for happening in happenings {
    go_through(edit visit, number, happening)
    if first is none and not visit.game.player.is_on_floor { first = visit.game.player.perch }
  }

  first
}

fn go_through(edit visit: Visit, number: Size, happening: Happening) {
  match happening {
    :tick => visit.tick()
    :wobble(at) => if distance(visit.marbles[number].at, at) <= 8 * knot { visit.hear(:drag(at)) }
    :throw(at) => visit.hear(:throw(at))
    :let_go_of_arrows => visit.hear(:steer(Steering { across: 0, down: 0 }))
  }
}
