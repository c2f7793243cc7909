// Turns what a person does into the order for each tick.
import ./rules/floor { Point, knot }
import ./rules/game { Game }
import ./rules/perch { find_underfoot }
import ./rules/player { Order }

// You stop short of the kitchen counter.
const counter = 428 * knot

// A run into the kitchen ends in a stroll to here, which takes you well in from the threshold but
// not right up to the counter.
const strolling_stop = counter - 8 * knot

pub type Sign = Int where -1 <= it <= 1

// The way that the arrow keys point. With `leaps`, they take you over a perch's edge. If they point
// nowhere, there's no Steering.
pub data Steering { across: Sign, down: Sign, leaps: Bool = false } where across != 0 or down != 0

// What you're doing: what you were told to, or running on by yourself until you reach any perch.
pub type Course = told(Order) | running_on(goal: Point)

// A course stands until the next, so a foot stays dangled while you line up your dash.
pub type Controls {
  pub readonly course: Course = :told(:stay),
  pub readonly steering: Steering? = none,
}

pub fn Controls.new() -> Controls { Controls {} }

pub fn Controls.order(self) -> Order {
  // Other claims go by this as the code does, so a slip here mustn't change both.
  claim if @course is :told(order) { result == order }
  claim if @course is :running_on(goal) { result == :run(goal) }

  match @course {
    :told(order) => order
    :running_on(goal) => :run(goal)
  }
}

// Pressing on another perch runs for it, and pressing anywhere else dangles a foot that way.
pub fn Controls.press(edit self, game: Game, at: Point) {
  @give(match destination(game, at) {
    some(goal) => :run(goal)
    none => reach_for(at)
  })
}

// Where a press would make you run to, if it would.
fn destination(game: Game, at: Point) -> Point? {
  if game.has_arrived() or game.is_hugged() { return none }
  if find_underfoot(game.room.perches, at) is some(number) {
    is_there_already = number == game.player.perch and not game.player.is_on_floor
    return if is_there_already { none } else { landing_on(game, number) }
  }

  if game.player.is_on_floor { at } else { none }
}

// A run for a perch goes in from its edge, to the nearest part of its core.
fn landing_on(game: Game, perch: Size) -> Point {
  proved require perch < game.room.perches.size

  game.room.perches[perch].core_near(game.player.at)
}

// Dragging moves a dangled foot, but never takes you off a perch.
pub fn Controls.drag_foot(edit self, at: Point) {
  if @course is :told(:reach(_)) { @course = :told(reach_for(at)) }
}

fn reach_for(at: Point) -> Order { :reach(Point { ..at, x: min(at.x, counter) }) }

pub fn Controls.dash(edit self, game: Game) {
  @stop_steering()
  next = game.room.perches.get(game.player.perch + 1) else return
  @press(game, next.centre)
}

pub fn Controls.run_on(edit self, game: Game) {
  spec next = game.room.perches[game.player.perch + 1]
  proved require game.player.is_on_floor
  claim @course == :running_on(next.core_near(game.player.at))
  claim @steering is none

  self = Controls { course: :running_on(landing_on(game, game.player.perch + 1)) }
}

pub fn Controls.give(edit self, order: Order) { self = Controls { course: :told(order) } }

pub fn Controls.stop_steering(edit self) { @steering = none }

pub fn Controls.steer(edit self, steering: Steering) { @steering = steering }

pub fn Controls.next_order(edit self, game: Game) -> Order {
  if game.is_hugged() {
    @give(:stay)
  } else if game.has_arrived() and @order() is :run(_) {
    @course = :told(:reach(Point { ..game.player.at, x: strolling_stop }))
  } else if @steering is some(steering) {
    @course = :told(steering.order(game))
  } else if @course is :running_on(_) and not game.player.is_on_floor {
    @course = :told(:run(landing_on(game, game.player.perch)))
  }

  @order()
}

fn Steering.order(self, game: Game) -> Order {
  runs = (game.player.is_on_floor or @leaps) and not game.has_arrived()
  from = if runs { game.player.at } else { game.player.toe }
  ahead = Point.nearest(min(from.x + @across * player.pace, counter), from.y + @down * player.pace)
  if runs { :run(ahead) } else { :reach(ahead) }
}
