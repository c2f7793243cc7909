// A visit to one room: its game, its race, and what's in charge of the player.
import ./controls { Controls, Steering }
import ./guide { Guide }
import ./rules/floor { Point, distance }
import ./rules/game { Game }
import ./rules/loom
import ./rules/marbles { Layout, Marble }
import ./rules/player { Order, Player }
import ./rules/race { Race }
import ./weaves/design { Design }

pub type Input =
  | press(Point)
  | drag(Point)
  | steer(Steering)
  | stop_steering
  | dash
  | rest
  | throw(Point)
  | toggle_guide

fn Input.starts_the_clock(self) -> Bool {
  match self {
    :press(_) | :steer(_) | :dash | :throw(_) | :toggle_guide => true
    :drag(_) | :stop_steering | :rest => false
  }
}

pub type Visit {
  pub readonly seed: u32,
  pub readonly game: Game,
  pub readonly marbles: List<Marble>,
  pub readonly controls: Controls = Controls(),
  pub readonly guide: Guide? = none,
  pub readonly race: Race = Race(),
}
  claim @marbles.size == 3
  claim every marble in @marbles { marble.is_fair(@game.room) }
  // A marble that you bring to a perch is yours at once.
  claim every marble in @marbles {
    if marble.whereabouts == :carried { @game.player.is_on_floor }
  }
  claim every method { @game.carpet.follows(old @game.carpet) }
  // Nobody gets a head start: until the clock runs, you haven't stirred and nor has a tuft.
  claim if not @race.has_started {
    @is_told(:stay)
      and @game.player == Player.on(@game.room.perches, 0)
      and @game.socks.is_empty()
      and @game.throws == 0
      and @game.carpet.is_home()
  }
  // A visit is judged just when it reaches the kitchen, on what had really happened, and only once.
  claim (@race.finish is not none) == @game.has_arrived()
  claim if @race.finish is some(finish) {
    finish.ticks == @race.ticks
      and finish.beat_the_kettle == (@race.ticks < 8 * 30 * @game.room.hops.size)
      and finish.hugs == @game.hugs
      and 0 <= finish.socks_thrown <= @game.throws
      and finish.is_practice == @race.is_practice
      and every number in 0..3 {
        finish.marbles[number] == (@marbles[number].whereabouts == :pocketed)
      }
  }
  claim every method { old @race.finish is none or @race.finish == old @race.finish }
  // Show me never takes a step for you in a visit that counts.
  claim @guide is none or @race.is_practice or @game.has_arrived()

pub fn Visit.new(seed: u32) -> Visit {
  claim result.is_told(:stay) and result.game.hugs == 0 and result.game.throws == 0
  claim result.game.player.perch == 0 and not result.game.player.is_on_floor
  claim not result.race.has_started and not result.race.is_practice

  layout = Layout(seed)
  Visit {
    seed,
    marbles: layout.marbles,
    game: Game(layout.room, loom.weave(Design(seed).pattern())),
  }
}

pub fn Visit.is_lesson(self) -> Bool { @seed == 1 }

// This order stands, and neither the guide, an arrow key nor a landing will replace it.
pub spec fn Visit.is_told(self, order: Order) -> Bool {
  @guide is none and @controls.steering is none and @controls.course == :told(order)
}

// The same marbles are in the room, and none has left your pocket.
pub spec fn Visit.keeps_marbles(self, before: Visit) -> Bool {
  @marbles.size == before.marbles.size and every number in 0..@marbles.size {
    (now, was) = (@marbles[number], before.marbles[number])
    now.at == was.at and now.errand == was.errand and (was.whereabouts != :pocketed or now == was)
  }
}

// Any input stops a guide that's playing. If none is, `toggle_guide` starts one.
pub fn Visit.hear(edit self, input: Input) {
  claim if input is :throw(_) {
    @game.has_thrown_a_sock(old @game)
  } else {
    identical(@game, old @game)
  }

  claim identical(@marbles, old @marbles)

  // An arrow that was already down can't overrule a later order.
  claim if input is :press(_) | :dash | :rest | :toggle_guide { @controls.steering is none }

  // No input moves the clock's hands, and only these start it.
  claim @race.ticks == old @race.ticks
  claim @race.has_started
    == (old @race.has_started or input is :press(_) | :steer(_) | :dash | :throw(_) | :toggle_guide)

  claim @race.is_practice
    == (old @race.is_practice or (input == :toggle_guide and not @game.has_arrived()))

  // The exception is the count of throws, which could overflow in a trillion years.
  claim never panics except [Game.throw_sock]

  if input.starts_the_clock() { @race.start() }
  was_guided = @guide.take() is not none
  match input {
    :press(at) => @press(at)
    :drag(at) if @game.player.is_on_floor => @steer_for(at)
    :drag(at) => @controls.drag_foot(at)
    :steer(steering) => @controls.steer(steering)
    :stop_steering => @controls.stop_steering()
    :dash => @controls.dash(@game)
    :rest => @controls.give(:stay)
    :toggle_guide => {
      @controls.stop_steering()
      @race.make_practice()
      if not was_guided { @guide = Guide {} }
    }
    :throw(at) => @game.throw_sock(at)
  }
}

fn Visit.press(edit self, at: Point) {
  proved require @race.has_started

  pressed = @marbles.filter(marble => marble.is_pressed(@game, at))
  match pressed.min_by(marble => distance(marble.at, at)) {
    some(marble) => @controls.give(:run(marble.at))
    none => @controls.press(@game, at)
  }
}

// A finger that's still where it pressed a marble doesn't call you back once you've picked it up.
fn Visit.steer_for(edit self, at: Point) {
  proved require @race.has_started

  if not @marbles.any(marble => marble.was_taken_from(at)) { @press(at) }
}

fn Visit.choose_order(edit self) -> Order {
  if @game.has_arrived() { @guide = none }
  if edit @guide is some(guide) { @controls.give(guide.next_order(@game)) }
  @controls.next_order(@game)
}

// How things stand once the next tick's order has been chosen.
pub spec fn Visit.decided(self) -> Visit {
  var visit = self
  _ = visit.choose_order()
  visit
}

// This order was to run for a marble that's now in your hand.
spec fn Visit.has_fetched(self, order: Order) -> Bool {
  any marble in @marbles { marble.whereabouts == :carried and order == :run(marble.at) }
}

pub fn Visit.tick(edit self) {
  spec decided = (old self).decided()
  claim @game.is_one_tick_from(old @game, decided.controls.order()) and @guide == decided.guide

  // The order stands, unless it has fetched a marble. Then you turn for the next perch.
  claim if not @has_fetched(decided.controls.order()) { @controls == decided.controls }
  claim if @has_fetched(decided.controls.order()) {
    @controls.steering is none
      and @controls.course
        == :running_on(@game.room.perches[@game.player.perch + 1].core_near(@game.player.at))
  }

  claim @marbles.size == old @marbles.size
  claim every number in 0..@marbles.size { @marbles[number].follows((old @marbles)[number], @game) }

  // Once it has started, the clock counts each tick until the kitchen, hug or no hug.
  claim @race.has_started == old @race.has_started and @race.is_practice == old @race.is_practice
  claim @race.ticks
    == old @race.ticks + if @race.has_started and not @game.has_arrived() { 1 } else { 0 }

  // Every throw before you arrived counts, and the socks still on are those that you arrived in.
  claim if old @race.finish is none and @race.finish is some(finish) {
    finish.socks_thrown == @game.throws and finish.socks_on == 2 - @game.socks.size
  }

  // The exceptions are the counts of ticks and hugs, which could overflow in ten billion years.
  claim never panics except [Race.step, Game.play]
  claim terminates

  order = @choose_order()
  prove @race.has_started or order == :stay
  @game.step(order)
  prove @race.has_started or @game.player == old @game.player
  for edit marble in @marbles { marble.step(@game) }
  @race.step(@game, @marbles)

  if @marbles.any(marble => marble.whereabouts == :carried and order == :run(marble.at)) {
    @controls.run_on(@game)
  }
}
