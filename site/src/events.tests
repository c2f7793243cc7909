// In the first room, the sofa's right edge is at 46, and a foot reaches from there to 63.
import test_tabs { BrowserTab, css }
import ./looking {
  Tally, advice, has_foot_out, hold, is_near, is_running, look, next_perch, open_room, pass_time,
  point_at, press_at, run, slide_to, tally, touch_at,
}

with test_tabs

fn has_foot_out_at(tab: BrowserTab, y: Int) -> Bool {
  pass_time(tab, 1.5s)
  look(tab)
  is_near(tab, :green, 63, y) and is_near(tab, :pyjamas, 45, y)
}

// This dangles a foot after the dash, so that the advice names the next perch.
fn lands_before(tab: BrowserTab, next: Str) -> Bool {
  pass_time(tab, 1.5s)
  touch_at(tab, 70, 100, finger: 3)
  pass_time(tab, 1s)
  tally(tab).hugs == "0 hugs" and next_perch(tab) == next
}

test "a finger drags a dangled foot along the sofa, and it stays out when the finger lifts" {
  set_time_limit(15m)
  tab = open_room(has_touch_screen: true)
  touch_at(tab, 70, 80)
  expect has_foot_out_at(tab, 80)

  slide_to(tab, 101, 140)  // This is the footstool, which only a press would dash for.
  tab.finger_up()
  expect has_foot_out_at(tab, 140) and tally(tab).hugs == "0 hugs"
}

test "a finger dashes for the footstool, and can steer that dash back to the sofa" {
  set_time_limit(15m)
  tab = open_room(has_touch_screen: true)
  touch_at(tab, 24, 195)
  tab.finger_up()
  pass_time(tab, 9s)

  touch_at(tab, 101, 140)
  pass_time(tab, 700ms)
  expect tab.is_visible("Run! Drag to steer.")
  (x, next) = each((103, "steamer trunk"), (30, "footstool"))
  slide_to(tab, x, 140)
  tab.finger_up()
  expect lands_before(tab, next)
}

test "a finger throws one sock where it comes down, and sliding on doesn't move your foot" {
  set_time_limit(15m)
  tab = open_room(has_touch_screen: true)
  touch_at(tab, 70, 80)
  if each(false, true) { tab.cancel_touch() } else { tab.finger_up() }

  tab.tap("Throw a sock")
  touch_at(tab, 140, 60)
  slide_to(tab, 140, 110)
  tab.finger_up()
  expect has_foot_out_at(tab, 80) and is_near(tab, :green, 140, 60)

  touch_at(tab, 70, 120)
  expect has_foot_out_at(tab, 120) and tally(tab).socks == "1 sock"
}

test "one finger keeps hold of your foot while another throws a sock" {
  set_time_limit(15m)
  tab = open_room(has_touch_screen: true)
  touch_at(tab, 70, 80)
  tab.press_in("Throw a sock", "enter")
  touch_at(tab, 140, 130, finger: 2)
  slide_to(tab, 141, 131, finger: 2)
  tab.finger_up(finger: 2)
  expect has_foot_out_at(tab, 80) and tally(tab).socks == "1 sock"

  slide_to(tab, 70, 110)
  expect has_foot_out_at(tab, 110)
}

test "a thumb that's still down from dangling a foot doesn't steer the other thumb's dash" {
  set_time_limit(15m)
  tab = open_room(has_touch_screen: true)
  touch_at(tab, 24, 195)
  pass_time(tab, 9s)

  touch_at(tab, 101, 140, finger: 2)
  pass_time(tab, 700ms)
  slide_to(tab, 25, 195)
  expect lands_before(tab, "steamer trunk")
}

test "the finger that pressed last goes on dragging when an earlier one lifts" {
  set_time_limit(15m)
  tab = open_room(has_touch_screen: true)
  touch_at(tab, 70, 140)
  touch_at(tab, 70, 120, finger: 2)
  tab.finger_up()
  slide_to(tab, 70, 80, finger: 2)
  expect has_foot_out_at(tab, 80)
}

test "a mouse drags your foot only while its button is down, and a right click throws a sock" {
  set_time_limit(15m)
  tab = open_room()
  point_at(tab, 70, 120)
  tab.pointer_down()
  point_at(tab, 70, 80)
  tab.pointer_up()
  point_at(tab, 140, 110)
  tab.right_click(css("canvas"))
  expect has_foot_out_at(tab, 80)
    and is_near(tab, :green, 140, 110)
    and tally(tab).socks == "1 sock"
}

test "an arrow dangles a foot, X pulls it in, and with Shift an arrow steps off the edge" {
  set_time_limit(15m)
  tab = open_room()
  hold(tab, "right", 1.5s)
  expect has_foot_out(tab) and tally(tab).hugs == "0 hugs"

  tab.press("x")
  pass_time(tab, 500ms)
  expect advice(tab).contains("to dangle a foot")

  tab.key_down("shift")
  tab.key_down("right")
  pass_time(tab, 500ms)
  expect tally(tab).hugs == "1 hug"
}

test "keys that are held long enough to repeat dash once, and throw one sock" {
  set_time_limit(15m)
  tab = open_room()
  press_at(tab, 24, 195)
  pass_time(tab, 9s)
  tab.key_down("space")
  pass_time(tab, 1.8s)
  tab.key_repeat("space")
  pass_time(tab, 700ms)
  tab.key_up("space")

  tab.key_down("t")
  tab.key_repeat("t")
  pass_time(tab, 200ms)
  expect tally(tab).socks_and_hugs() == "1 sock, 0 hugs"
}

test "Shift steps you off the edge for as long as it's down, and you can throw a sock meanwhile" {
  set_time_limit(15m)
  tab = open_room()
  tab.key_down("shift")
  tab.key_down("up")
  pass_time(tab, 200ms)
  tab.press("t")
  tab.key_up("shift")
  pass_time(tab, 1.5s)
  expect tally(tab).socks_and_hugs() == "1 sock, 0 hugs"

  tab.key_down("shift")
  pass_time(tab, 500ms)
  expect tally(tab).hugs == "1 hug"
}

test "with only a keyboard, you can choose where a sock lands" {
  set_time_limit(15m)
  tab = open_room()
  tab.press_in("Throw a sock", "enter")
  tab.key_down("left")
  for _ in 0..20 { tab.key_repeat("left") }
  tab.key_up("left")
  for _ in 0..8 { tab.press("up") }
  sights = tab.bounding_box(css(".sights svg"))
  expect (sights.x + sights.width / 2.0 - 274.0).abs() < 1.0
  expect (sights.y + sights.height / 2.0 - 196.0).abs() < 1.0

  tab.press("t")
  pass_time(tab, 1.5s)
  look(tab)
  expect is_near(tab, :green, 121, 60) and is_near(tab, :pyjamas, 24, 116)
}

test "a mouse that stays down on a marble behind the footstool fetches it, and you stop there" {
  set_time_limit(30m)
  tab = open_room()
  run(tab, [10])
  press_at(tab, 73, 112)
  pass_time(tab, 10s)
  point_at(tab, 77, 166)
  tab.pointer_down()
  for wobble in 0..25 {
    pass_time(tab, 200ms)
    point_at(tab, 76 + wobble % 3, 166)
  }

  look(tab)
  expect tally(tab).hugs == "0 hugs" and tally(tab).marbles == "1 of 3 marbles"
  expect is_near(tab, :pyjamas, 101, 140)
}

test "letting go of the arrows one at a time doesn't spoil a dash" {
  set_time_limit(15m)
  tab = open_room()
  tab.key_down("down")
  tab.key_down("left")
  pass_time(tab, 13s)
  tab.press("space")
  pass_time(tab, 200ms)
  tab.key_up("left")
  pass_time(tab, 200ms)
  tab.key_up("down")
  pass_time(tab, 2s)
  press_at(tab, 101, 190)
  pass_time(tab, 1s)
  expect tally(tab).hugs == "0 hugs" and next_perch(tab) == "steamer trunk"
}

test "a click outside the walls does nothing, but a right click there throws a sock" {
  set_time_limit(15m)
  tab = open_room()
  press_at(tab, 100, -20)
  pass_time(tab, 1.5s)
  expect tally(tab) == Tally {}

  tab.right_click(css("canvas"))
  pass_time(tab, 1.5s)
  expect tally(tab) == Tally { socks: "1 sock", clock: "0:01" }
  look(tab)
  expect is_near(tab, :green, 100, 0)
}

test "an arrow that goes down in a hug has to be pressed again" {
  set_time_limit(15m)
  tab = open_room()
  tab.press("space")
  pass_time(tab, 1s)
  tab.key_down("right")
  for _ in 0..25 {
    pass_time(tab, 200ms)
    tab.key_repeat("right")
  }

  expect advice(tab).contains("Press the white target")
  tab.key_up("right")
  hold(tab, "right", 2s)
  expect next_perch(tab) == "footstool" and tally(tab).hugs == "1 hug"
}

test "a tap of an arrow takes over from a dash, and leaves you on the boards to be hugged" {
  set_time_limit(30m)
  (taps, hugs, next) = each((true, "1 hug", "footstool"), (false, "0 hugs", "steamer trunk"))
  tab = open_room()
  hold(tab, "left", 12s)
  tab.press("space")
  pass_time(tab, 900ms)
  expect is_running(tab)
  if taps { hold(tab, "right", 100ms) }
  pass_time(tab, 6s)
  expect tally(tab).hugs == hugs

  hold(tab, "left", 1s)
  expect next_perch(tab) == next
}
