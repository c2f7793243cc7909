// What presses a button, and what mustn't.
import test_tabs { BrowserTab, css }
import ./looking {
  Tally, advice, hold, is_guided, next_perch, open_room, pass_time, point_at, run, save_crossing,
  slide_to, tab_to, tally,
}

with test_tabs

type Cancelling = slide_off | right_click | finger_slides_off | touch_is_interrupted

fn cancel_click(tab: BrowserTab, button: Str, way: Cancelling) {
  match way {
    :slide_off => {
      tab.hover(button)
      tab.pointer_down()
      point_at(tab, 200, 100)
      tab.pointer_up()
    }
    :right_click => tab.right_click(button)
    :finger_slides_off => {
      tab.finger_down(button, 10.0, 10.0)
      slide_to(tab, 200, 100)
      tab.finger_up()
    }
    :touch_is_interrupted => {
      tab.finger_down(button, 10.0, 10.0)
      tab.cancel_touch()
    }
  }
}

test "after a click that you've thought better of, Space dashes from the trunk to the pouf" {
  set_time_limit(30m)
  (button, way): (Str, Cancelling) =
    each(("Start over", :slide_off), ("Skip this room", :slide_off), ("Show me", :right_click))

  tab = open_room()
  run(tab, [10, 10])
  hold(tab, "left", 10s)
  expect next_perch(tab) == "knitted pouf"
  cancel_click(tab, button, way)
  tab.press("space")
  pass_time(tab, 2s)

  hold(tab, "left", 1s)
  expect tally(tab).hugs == "0 hugs" and next_perch(tab) == "pile of books"
  expect tally(tab).clock == "0:35" and tab.address() == "/?room=1"
  expect tab.count(css("dialog, .practice")) == 0
}

test "Space starts over once you've moved to that button by Tab" {
  set_time_limit(15m)
  tab = open_room()
  hold(tab, "left", 5s)
  expect tally(tab).clock == "0:05"
  tab_to(tab, "Start over")
  tab.press("space")
  pass_time(tab, 1.5s)
  expect tally(tab).clock == "0:00" and tally(tab).hugs == "0 hugs"
  expect advice(tab).contains("Press the white target")
}

fn buttons_round_the_room(tab: BrowserTab) -> List<Text> {
  buttons = ["nav", "footer"].flat_map(group => {
    List.filled_by(
      tab.count(css("{group} button")),
      n => css("{group} button:nth-of-type({n + 1})"),
    )
  })

  expect buttons.size == tab.count(css("button:not(dialog *)"))
  buttons
}

// Any move takes over from Show me, so its button tells at once whether Space was played.
test "a cancelled click on any button does nothing, and then the keys play, whatever had the focus" {
  set_time_limit(40m)
  way = each(Cancelling.all)
  tab = open_room("/?room=2")
  for button in buttons_round_the_room(tab) {
    for focused in [css("#room"), button, "Look closer"] {
      tab.press("g")
      tab.focus(focused)
      cancel_click(tab, button, way)
      tab.press("enter")
      expect is_guided(tab)
      tab.press("space")
      expect not is_guided(tab) and tab.is_visible("Practice visit")
      expect tab.count(css("dialog, [aria-pressed=true]")) == 0 and tab.address() == "/?room=2"
    }
  }
}

// The test's browser has no long press, so this does what a phone's does.
test "Space plays after a finger's long press on a button" {
  set_time_limit(15m)
  tab = open_room()
  tab.press("g")
  tab.finger_down("Start over", 10.0, 10.0)
  tab.focus("Start over")
  tab.fire_event("Start over", "contextmenu")
  tab.cancel_touch()
  tab.press("space")
  expect not is_guided(tab) and tab.is_visible("Practice visit")
}

test "a Space that's held from the last dash leaves the arrival showing, and the next moves on" {
  set_time_limit(40m)
  tab = open_room()
  run(tab, [10, 10, 10, 10])
  hold(tab, "left", 10s)
  tab.key_down("space")
  for _ in 0..20 {
    pass_time(tab, 200ms)
    tab.key_repeat("space")
  }

  tab.key_up("space")
  pass_time(tab, 300ms)
  expect tab.address() == "/?room=1" and tab.is_visible("You reached the kitchen!")

  tab.press("space")
  expect tab.address() == "/?room=2" and tab.count(css("dialog")) == 0
}

type Destination = help | scrapbook | question | button_round_room

fn move_focus(tab: BrowserTab, to: Destination) {
  match to {
    :help => tab.click("How to play")
    :scrapbook => tab.click("Scrapbook")
    :question => for button in ["Scrapbook", "Forget everything"] { tab.click(button) }
    :button_round_room => tab.focus("Throw a sock")
  }
}

fn leaves_page_alone(tab: BrowserTab, held: Str) -> Bool {
  before = tab.screen()
  for _ in 0..3 {
    tab.key_repeat(held)
    if tab.screen() != before { return false }
  }

  tab.key_up(held)
  tab.screen() == before
}

test "a key that went down elsewhere presses nothing, however it repeats, but a fresh one does" {
  set_time_limit(30m)
  destination = each(Destination.all)
  tab = open_room("/?room=1")
  save_crossing(tab, 2)
  for key in ["space", "enter", "escape"] {
    tab.key_down(key)
    move_focus(tab, destination)
    expect leaves_page_alone(tab, key)

    before = tab.screen()
    tab.press(key)
    expect tab.screen() != before or (destination, key) == (:button_round_room, "escape")
    tab.press("escape")
  }
}

test "an Enter that's held on a button opens its dialog, and presses nothing in it" {
  set_time_limit(15m)
  tab = open_room("/?room=1")
  save_crossing(tab, 2)
  for button in ["How to play", "Scrapbook", "Forget everything"] {
    if button == "Forget everything" { tab.press("b") }
    dialogs = tab.count(css("dialog"))
    tab.focus(button)
    tab.key_down("enter")
    expect tab.count(css("dialog")) == dialogs + 1 and leaves_page_alone(tab, "enter")
    tab.press("escape")
  }
}

test "Space presses the button that you've tabbed to, and doesn't dash" {
  set_time_limit(15m)
  tab = open_room()
  tab.press_in("Throw a sock", "space")
  pass_time(tab, 1s)
  expect tally(tab).hugs == "0 hugs" and tab.is_visible("Press where the sock should land.")
}

test "Space does to every button just what Enter does" {
  set_time_limit(30m)
  (by_enter, by_space) = (open_room("/?room=2"), open_room("/?room=2"))
  for button in buttons_round_the_room(by_enter) {
    by_enter.press_in(button, "enter")
    by_space.press_in(button, "space")
    test_tabs.wait(400ms)
    expect by_space.screen() == by_enter.screen()

    // The scrapbook would cover the next button.
    for tab in [by_enter, by_space] { tab.press("escape") }
  }
}

test "a press on the clock, or one that just misses a button, doesn't dash for the kitchen" {
  set_time_limit(15m)
  tab = open_room()
  for near_miss in [css(".tally li:last-child"), "Start over"] {
    box = tab.bounding_box(near_miss)
    tab.point_at(css("canvas"), box.x - 2.0, box.y + box.height / 2.0)
    tab.pointer_down()
    tab.pointer_up()
    pass_time(tab, 1s)
    expect tally(tab).hugs == "0 hugs"
  }
}

test "Enter on Previous room starts that room afresh, and Space then dashes there" {
  set_time_limit(15m)
  tab = open_room("/?room=3")
  tab.press("t")
  pass_time(tab, 1s)
  tab_to(tab, "Previous room")
  tab.press("enter")
  pass_time(tab, 300ms)
  expect tab.address() == "/?room=2" and tally(tab) == Tally {}

  tab.press("space")
  pass_time(tab, 1.5s)
  expect tab.address() == "/?room=2" and tally(tab).hugs == "1 hug"
}

fn slide_off_in_dialog(tab: BrowserTab, button: Str, onto: Str) {
  tab.hover(button)
  tab.pointer_down()
  tab.hover(onto)
  tab.pointer_up()
}

test "a cancelled click on Try again leaves the arrival showing, and Space then presses it" {
  set_time_limit(30m)
  tab = open_room()
  run(tab, [5, 7, 7, 6, 4])
  pass_time(tab, 2s)
  slide_off_in_dialog(tab, "Try again", css(".arrival h2"))
  pass_time(tab, 300ms)
  expect tab.is_visible("You reached the kitchen!")

  tab.press("space")
  pass_time(tab, 300ms)
  expect tab.count(css("dialog")) == 0 and tab.address() == "/?room=1" and tally(tab) == Tally {}
}

test "a cancelled click on Forget it all forgets nothing, but Space then presses it" {
  set_time_limit(15m)
  tab = open_room("/?room=1")
  save_crossing(tab, 2)
  move_focus(tab, :question)
  slide_off_in_dialog(tab, "Forget it all", css("dialog h2", text: "Forget everything?"))
  pass_time(tab, 300ms)
  expect tab.texts(css(".cards strong")) == ["Room 2"]

  tab.press("space")
  pass_time(tab, 300ms)
  expect tab.is_visible("0 rosettes from 0 rooms")
}
