// Turns what a person does into the order for each tick.
import ./rules/floor { Point, knot }
import ./rules/game { Game }
import ./rules/perch { find_underfoot }
import ./rules/player { Order }
import ./rules/room

// You stop short of the kitchen counter.
const counter = 428 * knot

pub type Sign = Int where -1 <= it <= 1

// The way that the arrow keys point. With `leaps`, they take you over a perch's edge. If they point
// nowhere, there's no Steering.
pub data Steering { across: Sign, down: Sign, leaps: Bool = false } where across != 0 or down != 0

// An order stands until the next, so a foot stays dangled while you line up your dash.
// While `is_running_on`, it's a run that you didn't choose, and any perch ends it.
pub type Controls {
  pub readonly order: Order = :stay,
  pub readonly steering: Steering? = none,
  pub readonly is_running_on: Bool = false,
}
  claim if @is_running_on { @order is :run(_) }

pub fn Controls.new() -> Controls { Controls {} }

// Pressing on another perch runs for it, and pressing anywhere else dangles a foot that way.
pub fn Controls.press(edit self, game: Game, at: Point) {
  @give(match destination(game, at) {
    some(goal) => :run(goal)
    none => reach_for(at)
  })
}

// Where a press would make you run to, if it would.
fn destination(game: Game, at: Point) -> Point? {
  if game.has_arrived() or game.is_hugged() { return none }
  if find_underfoot(game.room.perches, at) is some(number) {
    is_there_already = number == game.player.perch and not game.player.is_on_floor
    return if is_there_already { none } else { game.room.perches[number].core_near(game.player.at) }
  }

  if game.player.is_on_floor { at } else { none }
}

// Dragging moves a dangled foot, but never takes you off a perch.
pub fn Controls.drag_foot(edit self, at: Point) {
  if @order is :reach(_) { @order = reach_for(at) }
}

fn reach_for(at: Point) -> Order { :reach(Point { ..at, x: min(at.x, counter) }) }

pub fn Controls.dash(edit self, game: Game) {
  @stop_steering()
  next = game.room.perches.get(game.player.perch + 1) else return
  @press(game, next.centre)
}

pub fn Controls.run_on(edit self, game: Game) {
  spec next = game.player.perch + 1
  proved require game.player.is_on_floor and not game.is_hugged()
  claim @is_running_on and @steering is none
  claim @order == :run(game.room.perches[next].core_near(game.player.at))

  proof room.one_perch_holds(game.room, next, game.room.perches[next].centre)
  @dash(game)
  @is_running_on = true
}

pub fn Controls.give(edit self, order: Order) { self = Controls { order } }

pub fn Controls.stop_steering(edit self) { @steering = none }

pub fn Controls.steer(edit self, steering: Steering) { @steering = steering }

pub fn Controls.next_order(edit self, game: Game) -> Order {
  // You land as you would from a dash for this perch.
  if @is_running_on and not game.player.is_on_floor {
    landing = game.room.perches[game.player.perch].core_near(game.player.at)
    (@order, @is_running_on) = (:run(landing), false)
  }

  if game.is_hugged() {
    @give(:stay)
  } else if game.has_arrived() and @order is :run(_) {
    @order = :reach(Point { ..game.player.at, x: counter - 8 * knot })
  } else if @steering is some(steering) {
    (@order, @is_running_on) = (steering.order(game), false)
  }

  @order
}

fn Steering.order(self, game: Game) -> Order {
  runs = (game.player.is_on_floor or @leaps) and not game.has_arrived()
  from = if runs { game.player.at } else { game.player.toe }
  ahead = Point.nearest(min(from.x + @across * player.pace, counter), from.y + @down * player.pace)
  if runs { :run(ahead) } else { :reach(ahead) }
}
