// The proof that a run which turns by itself at a marble never takes you off a perch afterward.
import ../rules/floor { Point, distance, knot }
import ../rules/luring { is_perched }
import ../visit { Visit }
import ./staying { will_stay }

// What may happen without your giving a new order. A `wobble` is a drag on the marble's place.
pub type Happening = tick | wobble(Point) | throw(Point) | let_go_of_arrows

// This plays one tick of a run for a marble. If that picks it up, it goes through what happens
// next, and returns the first perch that you stand on.
pub fn carry_to_perch(edit visit: Visit, number: Size, happenings: [Happening]) -> Size? {
  proved require number < visit.marbles.size and visit.is_told(:run(visit.marbles[number].at))
  claim if result is some(first) { is_perched(visit.game, first) }

  visit.tick()
  if visit.marbles[number].whereabouts != :carried { return none }

  var first: Size? = none
  for happening in happenings {
    invariant if first is some(perch) {
      is_perched(visit.game, perch) and will_stay(visit)
    } else {
      is_on_way(visit, number)
    }

    go_through(edit visit, number, happening)
    if first is none and not visit.game.player.is_on_floor { first = visit.game.player.perch }
  }

  first
}

spec fn is_on_way(visit: Visit, number: Size) -> Bool {
  marble = visit.marbles.get(number) else return false
  visit.game.is_hugged()
    or (visit.controls.course is :running_on(_) and marble.whereabouts == :carried)
}

fn go_through(edit visit: Visit, number: Size, happening: Happening) {
  spec perch = old visit.game.player.perch
  proved require visit.guide is none and visit.controls.steering is none
  proved require number < visit.marbles.size
  proved require is_on_way(visit, number) or will_stay(visit)
  claim visit.guide is none and visit.controls.steering is none
  claim is_on_way(visit, number) or will_stay(visit)
  claim if not old visit.game.player.is_on_floor { is_perched(visit.game, perch) }

  spec before = visit.game
  spec order = visit.decided().controls.order()
  match happening {
    :tick => visit.tick()
    :wobble(at) => if distance(visit.marbles[number].at, at) <= 8 * knot { visit.hear(:drag(at)) }
    :throw(at) => visit.hear(:throw(at))
    :let_go_of_arrows => visit.hear(:stop_steering)
  }

  proof {
    if happening == :tick and not before.player.is_on_floor and order is :run(goal) {
      staying.walks_in(before, visit.game, goal)
    }
  }

  prove before.player.is_on_floor or will_stay(visit)
  prove if before.is_hugged() { visit.game.is_hugged() or will_stay(visit) }
  prove if before.player.is_on_floor and not before.is_hugged() {
    visit.controls.course is :running_on(_)
  }
}
