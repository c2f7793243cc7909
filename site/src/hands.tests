import shading { vec2 }
import ./looking
import ./playing { pass }
import ./visit { Visit }

// In a window of this size a knot is two pixels wide.
const wide = Camera { window: vec2(968, 552) }

fn pointer_at(x: Int, y: Int, id: Int = 1) -> Pointer {
  (across, down) = looking.in_pixels(x, y)
  Pointer { id, spot: vec2(F32(across), F32(down)) / wide.window }
}

// Someone playing the first room, where a foot dangled at (24, 195) clears the way to the
// footstool.
type Play { hands: Hands = Hands(), visit: Visit }

fn Play.new() -> Play { Play { visit: Visit(1) } }

fn Play.make(edit self, gesture: Gesture, ticks: Int = 0) {
  if @hands.make(gesture, wide) is some(input) { @visit.hear(input) }
  pass(edit @visit, ticks)
}

fn Play.has_landed(self) -> Bool { @visit.game.player.perch == 1 and @visit.game.hugs == 0 }

test "a mouse that's still down from dangling a foot doesn't steer Space's dash" {
  set_time_limit(2m)
  var play = Play()
  play.make(:pointer(:press(pointer_at(24, 195))), ticks: 270)
  play.make(:command(:dash), ticks: 21)
  play.make(:pointer(:move(pointer_at(25, 195))), ticks: 45)
  expect play.has_landed()
}

test "a press on the footstool dashes for it, though an arrow is still held from dangling a foot" {
  set_time_limit(2m)
  var play = Play()
  play.make(:arrows(:hold(:down, with_shift: false)), ticks: 300)
  play.make(:pointer(:press(pointer_at(101, 140))), ticks: 60)
  expect play.has_landed()
}

test "Show me goes on when you let go of a key that was down before it, or your mouse wobbles" {
  var play = Play()
  (before, after): (Gesture, Gesture) = each(
    (:arrows(:hold(:down, with_shift: false)), :arrows(:let_go(:down, with_shift: false))),
    (:pointer(:press(pointer_at(70, 80))), :pointer(:move(pointer_at(71, 80)))),
  )
  play.make(before, ticks: 5)
  play.make(:command(:toggle_guide), ticks: 5)
  play.make(after, ticks: 5)
  expect play.visit.guide is not none
}

test "an arrow that's let go after Space in the kitchen stops steering" {
  set_time_limit(3m)
  var play = Play()
  play.make(:command(:toggle_guide))
  while not play.visit.game.has_arrived() { play.visit.tick() }
  play.make(:arrows(:hold(:up, with_shift: false)), ticks: 2)
  play.make(:command(:dash))
  play.make(:arrows(:let_go(:up, with_shift: false)), ticks: 2)
  stopped_at = play.visit.game.player.at
  pass(edit play.visit, 10)
  expect play.visit.game.player.at == stopped_at
}

type Finger = Int where 1 <= it <= 2
type Order = press(Finger) | dash | rest | toggle_guide

type Motion =
  | order(Order)
  | move(Finger)
  | release(Finger)
  | hold(Arrow)
  | let_go(Arrow)
  | shift(Bool)
  | blur

fn gesture_for(motion: Motion) -> Gesture {
  match motion {
    :order(:press(finger)) => :pointer(:press(pointer_at(220, 100, id: finger)))
    :order(:dash) => :command(:dash)
    :order(:rest) => :command(:rest)
    :order(:toggle_guide) => :command(:toggle_guide)
    :move(finger) => :pointer(:move(pointer_at(221, 100, id: finger)))
    :release(finger) => :pointer(:release(finger))
    :hold(arrow) => :arrows(:hold(arrow, with_shift: false))
    :let_go(arrow) => :arrows(:let_go(arrow, with_shift: false))
    :shift(is_down) => :arrows(:shift(is_down))
    :blur => :arrows(:leave_window)
  }
}

fn go_through(edit hands: Hands, motions: [Motion]) -> List<Input> {
  motions.filter_map(motion => hands.make(gesture_for(motion), wide))
}

test "what your hands did before an order makes no difference after it" (
  before: List<Motion>,
  order: Order,
  after: List<Motion>,
) {
  var busy = Hands(), fresh = Hands()
  _ = go_through(edit busy, before)
  motions = [Motion.order(order)] + after
  expect go_through(edit busy, motions) == go_through(edit fresh, motions)
}

test "once an arrow has gone down, no pointer from before it is heard" (
  before: List<Motion>,
  arrow: Arrow,
) {
  var hands = Hands()
  _ = go_through(edit hands, before + [Motion.hold(arrow)])
  expect go_through(edit hands, [:move(1), :move(2)]) == []
}

type Percent = Int where 0 <= it <= 100
type Pixels = Int where 200 <= it <= 2000
data Viewing { width: Pixels, height: Pixels, zooms_in: Bool }

fn camera_for(viewing: Viewing) -> Camera {
  var camera = Camera { window: vec2(F32(viewing.width), F32(viewing.height)) }
  if viewing.zooms_in { camera.close_in(vec2(24, 116), 2.4, 10) }
  camera
}

fn pointer_across(x: Percent, y: Percent) -> Pointer {
  Pointer { id: 1, spot: vec2(F32(x), F32(y)) / 100 }
}

// A press on a wall means the floor beside it, which is less than fifteen knots away.
test "a press is at what's under the pointer, and is never lost if that's floor" (
  viewing: Viewing,
  x: Percent,
  y: Percent,
  is_aiming: Bool,
) {
  (lens, pointer) = (camera_for(viewing), pointer_across(x, y))
  under = lens.under(pointer.spot)
  var hands = Hands()
  if is_aiming { _ = hands.make(:command(:toggle_aiming), lens) }
  match hands.make(:pointer(:press(pointer)), lens) {
    some(:press(at) | :throw(at)) => expect (camera.in_knots(at) - under).length() < 15
    else => expect not (0 <= under.x <= 450 and 0 <= under.y <= 200)
  }
}

test "T throws at what's under the pointer now, though the view has zoomed since it last moved" {
  var hands = Hands()
  _ = hands.make(:pointer(:move(pointer_at(150, 60))), wide)
  close_up = camera_for(Viewing { width: 968, height: 552, zooms_in: true })
  expect hands.make(:command(:throw), close_up)
    == :throw(close_up.point_under(pointer_at(150, 60).spot))
}

test "what a gesture means depends on the view now, and not on any earlier one" (
  earlier: List<Motion>,
  then: Viewing,
  now: Viewing,
  last: Motion?,
) {
  var zoomed = Hands(), steady = Hands()
  for motion in earlier {
    _ = zoomed.make(gesture_for(motion), camera_for(then))
    _ = steady.make(gesture_for(motion), camera_for(now))
  }

  gesture = last.map(gesture_for) else :command(:throw)
  expect zoomed.make(gesture, camera_for(now)) == steady.make(gesture, camera_for(now))
}

test "whatever your hands do in a pause, you then steer by just the arrows that never came up" (
  held: List<Arrow>,
  meanwhile: List<Motion>,
) {
  var hands = Hands(), steady = Hands(), still_down = copy held
  var heard = go_through(edit hands, held.map(arrow => Motion.hold(arrow)))
  hands.pause()
  for motion in meanwhile {
    if hands.make_while_paused(gesture_for(motion), wide) is some(input) { heard.push(input) }
    still_down.retain(arrow => motion != :let_go(arrow) and motion != :blur)
  }

  wanted = go_through(edit steady, still_down.map(arrow => Motion.hold(arrow)))
  expect heard.all(input => input is :steer(_) | :stop_steering)
  expect (heard.last() else :stop_steering) == (wanted.last() else :stop_steering)
}

test "a Shift that goes down in a pause doesn't step you off the edge, and a drag doesn't go on" {
  var hands = Hands()
  _ = go_through(edit hands, [:hold(:left), :hold(:up)])
  expect hands.make_while_paused(:arrows(:let_go(:up, with_shift: true)), wide)
    == :steer(Steering { across: -1, down: 0 })

  _ = go_through(edit hands, [:order(:press(1))])
  hands.pause()
  expect go_through(edit hands, [:move(1)]) == []
}
