import test_tabs { becomes_true, css }
import ./looking {
  Tally, advice, look, next_perch, open_room, pass_time, press_at, sight_at, tally,
}

with test_tabs

test "the page gives advice and counts hugs and time, until you start over" {
  set_time_limit(15m)
  tab = open_room()
  expect tally(tab) == Tally {}
  expect advice(tab).contains("Press the white target to dangle a foot")

  press_at(tab, 70, 116)
  pass_time(tab, 1s)
  expect tab.is_visible(
    "When the way is bare, press the footstool to dash for it, or a marble to risk a detour."
  )

  press_at(tab, 101, 140)
  pass_time(tab, 1.5s)
  expect tab.is_visible("Got you! The carpet loves you.")
  expect tally(tab) == Tally { hugs: "1 hug", clock: "0:02" }

  tab.click("Start over")
  pass_time(tab, 500ms)
  expect tally(tab) == Tally {}
}

test "the address names the room, and one that makes no sense is the first" {
  set_time_limit(15m)
  tab = open_room("/?room=-3")
  expect tab.has_text(css("nav h2"), "Room 1") and tab.is_disabled("Previous room")
  tab.click("Skip this room")
  expect tab.address() == "/?room=2" and tab.is_visible("Bokhara guls")
  pass_time(tab, 500ms)
  expect advice(tab).contains("Press the carpet to dangle a foot.")
}

test "the help opens and closes" {
  tab = test_tabs.open_tab("/")
  tab.press("?")
  expect tab.is_visible("Dash for the next perch")
  for rule in [
    "eight seconds",
    "Tea:",
    "Tiptoe:",
    "Marbles:",
    "scrapbook",
    "practice",
    "stands still",
    "Walk or run up to a flat sock to get it back.",
    "You then run on by yourself",
  ] {
    expect tab.has_text(css("dialog"), rule)
  }

  tab.click("Back to the carpet")
  expect not tab.is_visible("Dash for the next perch")
}

test "Show me reaches the kitchen, which leads on to the next room's carpet" {
  set_time_limit(30m)
  tab = open_room()
  expect not tab.is_visible("Practice visit")
  tab.click("Show me")
  pass_time(tab, 200ms)
  expect tab.is_visible("Practice visit")
  expect becomes_true(2m, () => tab.is_visible("You reached the kitchen!"))
  expect tab.texts(css("dialog dd"))[1..] == ["0", "2", "0 of 3"]
  expect tab.has_text(css(".verdict"), "That was practice") and tab.count(css(".winnings")) == 0

  tab.click("Next room")
  pass_time(tab, 500ms)
  look(tab)
  expect not tab.is_visible("You reached the kitchen!") and tally(tab).clock == "0:00"
  expect sight_at(tab, 102, 80) == :green and sight_at(tab, 200, 125) == :red
}

test "letting go of the arrows one at a time doesn't spoil a dash" {
  set_time_limit(15m)
  tab = open_room()
  tab.key_down("down")
  tab.key_down("left")
  pass_time(tab, 13s)
  tab.press("space")
  pass_time(tab, 200ms)
  tab.key_up("left")
  pass_time(tab, 200ms)
  tab.key_up("down")
  pass_time(tab, 2s)
  press_at(tab, 101, 190)
  pass_time(tab, 1s)
  expect tally(tab).hugs == "0 hugs" and next_perch(tab) == "steamer trunk"
}

test "Space presses the button that you've tabbed to, and doesn't dash" {
  set_time_limit(15m)
  tab = open_room()
  tab.press_in("Throw a sock", "space")
  pass_time(tab, 1s)
  expect tally(tab).hugs == "0 hugs" and tab.is_visible("Press where the sock should land.")
}

test "Space does to every button just what Enter does" {
  set_time_limit(30m)
  (by_enter, by_space) = (open_room("/?room=2"), open_room("/?room=2"))
  var pressed = 0
  for group in ["nav", "footer"] {
    for number in 1..=by_enter.count(css("{group} button")) {
      by_enter.press_in(css("{group} button:nth-of-type({number})"), "enter")
      by_space.press_in(css("{group} button:nth-of-type({number})"), "space")
      test_tabs.wait(400ms)
      expect by_space.screen() == by_enter.screen()
      pressed += 1

      // The scrapbook would cover the next button.
      for tab in [by_enter, by_space] { tab.press("escape") }
    }
  }

  expect pressed == by_enter.count(css("button:not(dialog *)"))
}

test "a press on the clock, or one that just misses a button, doesn't dash for the kitchen" {
  set_time_limit(15m)
  tab = open_room()
  for near_miss in [css(".tally li:last-child"), "Start over"] {
    box = tab.bounding_box(near_miss)
    tab.point_at(css("canvas"), box.x - 2.0, box.y + box.height / 2.0)
    tab.pointer_down()
    tab.pointer_up()
    pass_time(tab, 1s)
    expect tally(tab).hugs == "0 hugs"
  }
}

test "keys that you press at a blank screen don't cost a sock or a hug once the GPU is back" {
  set_time_limit(15m)
  tab = open_room()
  tab.lose_gpu(missing_for: 3s)
  pass_time(tab, 500ms)
  for key in ["t", "space", "r"] { tab.press(key) }
  pass_time(tab, 6s)
  expect tally(tab) == Tally {}

  press_at(tab, 70, 30)
  pass_time(tab, 2.5s)
  expect tally(tab) == Tally { clock: "0:02" }
}

test "the first press in a new room doesn't throw a sock that was aimed in the last" {
  set_time_limit(15m)
  tab = open_room()
  tab.click("Throw a sock")
  tab.click("Skip this room")
  pass_time(tab, 500ms)
  press_at(tab, 70, 30)
  pass_time(tab, 500ms)
  expect tally(tab).socks == "2 socks"
}

type Interruption = start_over | next_room | lost_gpu

test "whatever you were in the middle of, play starts with your hands off the controls" {
  set_time_limit(30m)
  tab = open_room()
  for interruption in Interruption.all {
    tab.key_down("right")
    pass_time(tab, 100ms)
    if interruption == :lost_gpu { tab.lose_gpu(missing_for: 1s) }
    tab.key_up("right")
    for key in ["x", "space", "t", "g"] { tab.press(key) }
    press_at(tab, 70, 30)
    tab.click("Throw a sock")
    if interruption == :start_over { tab.click("Start over") }
    if interruption == :next_room { tab.click("Skip this room") }

    pass_time(tab, 3.5s)
    expect tally(tab).socks_and_hugs() == "2 socks, 0 hugs"
    expect advice(tab).contains("to dangle a foot")
  }
}

test "the clock waits while you study the pattern, and has the kettle's time beside it" {
  set_time_limit(30m)
  tab = open_room()
  pass_time(tab, 1m)
  tab.press("x")
  tab.point_at(css("canvas"), 4.0, 276.0)
  tab.pointer_down()
  tab.pointer_up()
  tab.click("Look closer")
  pass_time(tab, 2s)
  expect tally(tab).clock == "0:00" and tally(tab).kettle == "kettle 0:40"

  tab.press("left")
  pass_time(tab, 1.5s)
  expect tally(tab).clock == "0:01"

  tab.visit("/?room=3")
  pass_time(tab, 300ms)
  expect tally(tab).clock == "0:00" and tally(tab).kettle == "kettle 0:48"
}
