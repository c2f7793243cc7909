// Pausing, losing the GPU and starting afresh.
import test_tabs { BrowserTab, TestColor, css }
import ./looking {
  Tally, advice, colour_at, controls_of, has_foot_out, hold, is_near, look, open_room, pass_time,
  point_at, press_at, sight_at, tally,
}

with test_tabs

// This opens a dialog, and leaves none of its buttons focused.
fn open(tab: BrowserTab, shown: Reading) {
  tab.press(controls_of(shown).key)
  tab.click(css("dialog h2"))
  expect tab.count(css("button:focus")) == 0
}

fn picture(tab: BrowserTab) -> List<TestColor> {
  look(tab)
  List.filled_by(23 * 10, n => colour_at(tab, 4 + n % 23 * 20, 16 + n / 23 * 20))
}

// The sock is flat after 9.7 seconds, and by 11 the heap is on its way home.
test "a game that's paused with a sock out, or in a hug, goes on just as one that never was" {
  set_time_limit(40m)
  shown = each(Reading.all)
  (first_key, later, expected) = each(
    ("t", 9s, Tally { socks: "1 sock", clock: "0:11" }),
    ("space", 2s, Tally { hugs: "1 hug", clock: "0:04" }),
  )

  var pictures = List<List<TestColor>>()
  for pauses in [true, false] {
    tab = open_room()
    point_at(tab, 140, 60)
    tab.press(first_key)
    pass_time(tab, 2s)
    if pauses {
      open(tab, shown)
      for key in ["space", "t", "right", "g", "r", "z"] { tab.press(key) }
      pass_time(tab, 1m)
      tab.press("escape")
    }

    pass_time(tab, later)
    pictures.push(picture(tab))
    expect tally(tab) == expected
    tab.close()
  }

  expect pictures[0] == pictures[1]
}

test "an arrow that's let go in a pause stays released, and one that's held goes on steering" {
  set_time_limit(15m)
  (shown, lets_go) = (each(Reading.all), each(true, false))
  tab = open_room()
  tab.key_down("right")
  open(tab, shown)
  pass_time(tab, 500ms)
  if lets_go { tab.key_up("right") }
  tab.press("escape")
  pass_time(tab, 1.5s)
  expect has_foot_out(tab) == not lets_go
}

test "the press that closes a dialog isn't also a press on the carpet" {
  set_time_limit(15m)
  tab = open_room()
  tab.resize(1400, 800)  // This leaves some carpet to the side of the scrapbook.
  open(tab, each(Reading.all))
  tab.point_at(css("dialog"), -20.0, 200.0)
  tab.pointer_down()
  tab.pointer_up()
  pass_time(tab, 1.5s)
  expect tab.count(css("dialog")) == 0 and tally(tab).clock == "0:00"
}

test "an arrow that went down in a pause doesn't move your aim as it repeats afterward" {
  set_time_limit(15m)
  tab = open_room()
  tab.press_in("Throw a sock", "enter")
  sights = tab.bounding_box(css(".sights svg"))
  open(tab, :help)
  tab.key_down("down")
  tab.click("Back to the carpet")
  tab.key_repeat("down")
  expect tab.bounding_box(css(".sights svg")) == sights
}

test "a Shift that went down in a pause doesn't step you off the edge as it repeats afterward" {
  set_time_limit(15m)
  tab = open_room()
  tab.key_down("right")
  open(tab, :help)
  tab.key_down("shift")
  tab.click("Back to the carpet")
  tab.key_repeat("shift")
  pass_time(tab, 1.5s)
  expect tally(tab).hugs == "0 hugs"
}

test "the arrow keys move you, and the game goes on from there if the GPU is lost" {
  set_time_limit(15m)
  tab = open_room()
  hold(tab, "up", 300ms)
  pass_time(tab, 500ms)
  tab.lose_gpu(missing_for: 1s)
  pass_time(tab, 3s)
  look(tab)
  expect is_near(tab, :pyjamas, 24, 97) and sight_at(tab, 150, 40) == :red
}

test "keys that you press at a blank screen don't cost a sock or a hug once the GPU is back" {
  set_time_limit(15m)
  tab = open_room()
  tab.lose_gpu(missing_for: 3s)
  pass_time(tab, 500ms)
  for key in ["t", "space", "r"] { tab.press(key) }
  pass_time(tab, 6s)
  expect tally(tab) == Tally {}

  press_at(tab, 70, 30)
  pass_time(tab, 2.5s)
  expect tally(tab) == Tally { clock: "0:02" }
}

test "the first press in a new room doesn't throw a sock that was aimed in the last" {
  set_time_limit(15m)
  tab = open_room()
  tab.click("Throw a sock")
  tab.click("Skip this room")
  pass_time(tab, 500ms)
  press_at(tab, 70, 30)
  pass_time(tab, 500ms)
  expect tally(tab).socks == "2 socks"
}

type Interruption = start_over | next_room | lost_gpu

test "whatever you were in the middle of, play starts with your hands off the controls" {
  set_time_limit(30m)
  tab = open_room()
  for interruption in Interruption.all {
    tab.key_down("right")
    pass_time(tab, 100ms)
    if interruption == :lost_gpu { tab.lose_gpu(missing_for: 1s) }
    tab.key_up("right")
    for key in ["x", "space", "t", "g"] { tab.press(key) }
    press_at(tab, 70, 30)
    tab.click("Throw a sock")
    if interruption == :start_over { tab.click("Start over") }
    if interruption == :next_room { tab.click("Skip this room") }

    pass_time(tab, 3.5s)
    expect tally(tab).socks_and_hugs() == "2 socks, 0 hugs"
    expect advice(tab).contains("to dangle a foot")
  }
}
