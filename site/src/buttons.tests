// What presses a button, and what mustn't.
import test_tabs { BrowserTab, css }
import ./looking { open_room, pass_time, point_at, run, tab_to }

with test_tabs

type Cancelling = slide_off | right_click

fn cancel_click(tab: BrowserTab, button: Str, way: Cancelling) {
  match way {
    :slide_off => {
      tab.hover(button)
      tab.pointer_down()
      point_at(tab, 200, 100)
      tab.pointer_up()
    }
    :right_click => tab.right_click(button)
  }
}

fn hold_left(tab: BrowserTab, time: Duration) {
  tab.key_down("left")
  pass_time(tab, time)
  tab.key_up("left")
}

test "after a click that you've thought better of, Space dashes from the trunk to the pouf" {
  set_time_limit(30m)
  (button, way): (Str, Cancelling) =
    each(("Start over", :slide_off), ("Skip this room", :slide_off), ("Show me", :right_click))

  tab = open_room()
  run(tab, [10, 10])
  hold_left(tab, 10s)
  expect tab.has_text(css(".advice span"), "press the knitted pouf")
  cancel_click(tab, button, way)
  tab.press("space")
  pass_time(tab, 2s)

  // The advice names the next perch once a foot is out.
  hold_left(tab, 1s)
  expect tab.is_visible("0 hugs") and tab.has_text(css(".advice span"), "press the pile of books")
  expect tab.texts(css(".clock")) == ["0:35"] and tab.address() == "/?room=1"
  expect tab.count(css("dialog, .practice")) == 0
}

test "Space starts over once you've moved to that button by Tab" {
  set_time_limit(15m)
  tab = open_room()
  hold_left(tab, 5s)
  expect tab.texts(css(".clock")) == ["0:05"]
  tab_to(tab, "Start over")
  tab.press("space")
  pass_time(tab, 1.5s)
  expect tab.texts(css(".clock")) == ["0:00"] and tab.is_visible("0 hugs")
  expect tab.has_text(css(".advice span"), "Press the white target")
}
