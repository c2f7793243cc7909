// Coming back to the room from the help, the scrapbook or the arrival.
import test_tabs { BrowserTab, css }
import ./looking {
  controls_of, hold, is_guided, next_perch, open_room, pass_time, run, save_crossing, tab_to, tally,
}
import ./session { Reading }

with test_tabs

fn click_outside(tab: BrowserTab) {
  tab.point_at(css("dialog"), -4.0, 100.0)
  tab.pointer_down()
  tab.pointer_up()
}

// Keys are heard once a frame, which here is three ticks, so this run takes a tenth longer.
test "someone who has clicked their way through the help can cross by the keys" {
  set_time_limit(30m)
  tab = open_room()
  tab.click("How to play")
  tab.click("Back to the carpet")
  run(tab, [5, 7, 7, 6, 4])
  pass_time(tab, 2s)
  expect tab.count(css(".help")) == 0 and tab.texts(css(".arrival dd"))[0] == "35.7 s"
  expect tab.texts(css(".winnings li"))[..2] == ["Tea New!", "Tiptoe New!"]
}

test "Space dashes over a way that was bared before a look at the scrapbook" {
  set_time_limit(30m)
  tab = open_room()
  hold(tab, "left", 5s)
  tab.click("Scrapbook")
  close(tab, "Close the scrapbook", each(Closing.escape, Closing.button(:click), Closing.outside))
  tab.press("space")
  pass_time(tab, 2s)
  expect tab.count(css("dialog")) == 0

  hold(tab, "left", 1s)
  expect tally(tab).hugs == "0 hugs" and next_perch(tab) == "steamer trunk"
}

test "a room that's chosen in the scrapbook can be crossed by the keys" {
  set_time_limit(30m)
  tab = open_room("/?room=1")
  save_crossing(tab, 2)
  tab.click("Scrapbook")
  tab.click(css(".cards button"))
  pass_time(tab, 300ms)
  run(tab, [8, 8, 4, 7, 3])
  pass_time(tab, 2s)
  expect tab.address() == "/?room=2" and tab.count(css(".album")) == 0
  expect tab.texts(css(".arrival dd"))[0] == "36.5 s"
}

test "Space dashes after Try again, though the scrapbook was opened before the arrival showed" {
  set_time_limit(30m)
  tab = open_room()
  run(tab, [5, 7, 7, 6, 4])
  expect tab.count(css("dialog")) == 0
  tab.click("Scrapbook")
  pass_time(tab, 2s)
  tab.press("escape")
  tab.click("Try again")
  pass_time(tab, 300ms)
  tab.press("space")
  pass_time(tab, 1s)
  expect tab.count(css("dialog")) == 0 and tally(tab).hugs == "1 hug"
}

test "the Space that closes the scrapbook doesn't dash, the next does, and Tab leads back to buttons" {
  set_time_limit(15m)
  tab = open_room()
  tab_to(tab, "Scrapbook")
  tab.press("enter")
  expect tab.is_focused("Close the scrapbook")
  tab.press("space")
  pass_time(tab, 1.2s)
  expect tab.count(css("dialog")) == 0 and tally(tab).clock == "0:00"

  tab.press("space")
  pass_time(tab, 1.2s)
  expect tally(tab).hugs == "1 hug" and tally(tab).clock == "0:01"

  tab.press("r")
  pass_time(tab, 300ms)
  tab_to(tab, "Throw a sock")
  tab.press("space")
  pass_time(tab, 1.2s)
  expect tab.is_visible("Press where the sock should land.")
  expect tally(tab).hugs == "0 hugs" and tally(tab).clock == "0:00"
}

type Way = click | tap | enter | space

fn press_by(tab: BrowserTab, button: Str, way: Way) {
  match way {
    :click => tab.click(button)
    :tap => tab.tap(button)
    :enter | :space => tab.press_in(button, way.name)
  }
}

type Opening = button(Way) | key_on_another_button
type Closing = button(Way) | escape | outside

const openings = Way.all.map(way => Opening.button(way)) + [Opening.key_on_another_button]
const closings = Way.all.map(way => Closing.button(way)) + [Closing.escape, Closing.outside]

fn close(tab: BrowserTab, button: Str, closing: Closing) {
  match closing {
    :button(way) => press_by(tab, button, way)
    :escape => tab.press("escape")
    :outside => click_outside(tab)
  }
}

// Any move takes over from Show me, so its button tells at once whether one was played.
test "however a pause begins and ends, its end plays nothing, and then Space plays" {
  set_time_limit(40m)
  controls = controls_of(each(Reading.all))
  tab = open_room()
  for opening in openings {
    for closing in closings {
      tab.press("g")
      match opening {
        :button(way) => press_by(tab, controls.opener, way)
        :key_on_another_button => tab.press_in("Start over", controls.key)
      }

      close(tab, controls.closer, closing)
      expect tab.count(css("dialog")) == 0 and is_guided(tab)
      tab.press("space")
      expect tab.count(css("dialog")) == 0 and not is_guided(tab)
    }
  }
}

// There's nowhere to dash from the kitchen, so this sees that Space presses no button.
test "however the arrival is left, the keys play, though a button had the focus as it opened" {
  set_time_limit(40m)
  (button, closing): (Str, Closing) = each(
    ("", :escape),
    ("", :outside),
    ("Stay and tease the carpet", :button(:space)),
    ("Next room", :button(:enter)),
  )

  tab = open_room()
  run(tab, [5, 7, 7, 6, 4])
  tab.focus("How to play")
  pass_time(tab, 2s)
  close(tab, button, closing)
  pass_time(tab, 300ms)
  expect tab.count(css("dialog")) == 0 and tally(tab).socks == "2 socks"

  for key in ["space", "t"] { tab.press(key) }
  pass_time(tab, 1s)
  expect tab.count(css("dialog")) == 0 and tally(tab).socks == "1 sock"
  expect tally(tab).hugs == if button == "Next room" { "1 hug" } else { "0 hugs" }
}

test "a key that's held down to close the scrapbook leaves the arrival beneath it alone" {
  set_time_limit(30m)
  tab = open_room()
  run(tab, [5, 7, 7, 6, 4])
  pass_time(tab, 2s)
  for key in ["space", "enter", "escape"] {
    tab.press("b")
    tab.key_down(key)
    for _ in 0..3 { tab.key_repeat(key) }
    tab.key_up(key)
    pass_time(tab, 200ms)
    expect tab.count(css(".album")) == 0 and tab.is_visible("You reached the kitchen!")
  }
}
