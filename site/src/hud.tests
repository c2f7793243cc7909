// The heading and the advice.
import test_tabs { css }
import ./looking { Tally, advice, open_room, pass_time, press_at, tally }

with test_tabs

test "the page gives advice and counts hugs and time, until you start over" {
  set_time_limit(15m)
  tab = open_room()
  expect tally(tab) == Tally {}
  expect advice(tab).contains("Press the white target to dangle a foot")

  press_at(tab, 70, 116)
  pass_time(tab, 1s)
  expect tab.is_visible(
    "When the way is bare, press the footstool to dash for it, or a marble to risk a detour."
  )

  press_at(tab, 101, 140)
  pass_time(tab, 1.5s)
  expect tab.is_visible("Got you! The carpet loves you.")
  expect tally(tab) == Tally { hugs: "1 hug", clock: "0:02" }

  tab.click("Start over")
  pass_time(tab, 500ms)
  expect tally(tab) == Tally {}
}

test "the address names the room, and one that makes no sense is the first" {
  set_time_limit(15m)
  tab = open_room("/?room=-3")
  expect tab.has_text(css("nav h2"), "Room 1") and tab.is_disabled("Previous room")
  tab.click("Skip this room")
  expect tab.address() == "/?room=2" and tab.is_visible("Bokhara guls")
  pass_time(tab, 500ms)
  expect advice(tab).contains("Press the carpet to dangle a foot.")
}

test "the clock waits while you study the pattern, and has the kettle's time beside it" {
  set_time_limit(30m)
  tab = open_room()
  pass_time(tab, 1m)
  tab.press("x")
  tab.point_at(css("canvas"), 4.0, 276.0)
  tab.pointer_down()
  tab.pointer_up()
  tab.click("Look closer")
  pass_time(tab, 2s)
  expect tally(tab).clock == "0:00" and tally(tab).kettle == "kettle 0:40"

  tab.press("left")
  pass_time(tab, 1.5s)
  expect tally(tab).clock == "0:01"

  tab.visit("/?room=3")
  pass_time(tab, 300ms)
  expect tally(tab).clock == "0:00" and tally(tab).kettle == "kettle 0:48"
}
