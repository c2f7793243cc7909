// Where the words and buttons are, against where the house is really drawn.
import test_tabs { BoundingBox, BrowserTab, css }
import ./looking { look, open_room, pass_time, save_crossing, tally }

with test_tabs

// The outdoors is dark and the walls are pale, so this walks in from each edge of the canvas.
fn find_house(tab: BrowserTab) -> BoundingBox {
  look(tab)
  canvas = tab.bounding_box(css("canvas"))
  x = canvas.width / 2.0
  top = depth_of_outdoors(tab, depth => (x, depth))
  bottom = depth_of_outdoors(tab, depth => (x, canvas.height - 1.0 - depth))
  y = (top + canvas.height - bottom) / 2.0
  left = depth_of_outdoors(tab, depth => (depth, y))
  right = depth_of_outdoors(tab, depth => (canvas.width - 1.0 - depth, y))

  // The whole house shows.
  expect [left, right, top, bottom].all(depth => depth > 0.0)
  BoundingBox {
    x: canvas.x + left,
    y: canvas.y + top,
    width: canvas.width - left - right,
    height: canvas.height - top - bottom,
  }
}

fn depth_of_outdoors(tab: BrowserTab, spot_at: fn(F64) -> (F64, F64)) -> F64 {
  var depth = 0.0
  loop {
    (x, y) = spot_at(depth)
    if tab.color_at(css("canvas"), x, y).r > 100 { return depth }
    depth += 1.0
  }
}

fn is_clear_in(tab: BrowserTab, width: Int, height: Int) -> Bool {
  tab.resize(width, height)
  house = find_house(tab)
  tab.bounding_boxes(css("h1, h2, p, li, button")).all(words => {
    not words.overlaps(house)
      and 0.0 <= words.x <= F64(width) - words.width
      and 0.0 <= words.y <= F64(height) - words.height
  })
}

const phones = [(667, 375), (780, 360), (844, 390), (390, 780)]

test "on a phone, the whole house shows, and no word or button lies on it or is cut off" {
  set_time_limit(15m)
  tab = open_room("/?room=50")
  expect phones.filter(((width, height)) => not is_clear_in(tab, width, height)) == []
}

// The first room has the longest advice, and a touch screen gets larger buttons.
test "the words and the house keep apart in a window of any shape, for a mouse or a finger" {
  set_time_limit(40m)
  tab = open_room(has_touch_screen: each(false, true))
  windows = [320, 412, 568, 740, 1100].flat_map(
    width => [260, 340, 481, 640].map(height => (width, height))
  )
  expect windows.filter(((width, height)) => not is_clear_in(tab, width, height)) == []
}

test "a house that has made way for the words holds still, and a press means what's under it" {
  set_time_limit(15m)
  tab = open_room("/?room=50", has_touch_screen: true)
  tab.resize(390, 780)
  house = find_house(tab)

  // It's no smaller than it has to be.
  (above, below) = (tab.bounding_box(css("header")), tab.bounding_box(css("footer")))
  expect house.height > below.y - above.height - 3.0

  // This advice takes one line, where the first took two.
  tab.click("Throw a sock")
  expect tab.is_visible("Press where the sock should land.") and find_house(tab) == house
  tab.click("Throw a sock")

  // The house is 471 by 219 knots, and this is just inside the footstool's far edge.
  tab.point_at(
    css("canvas"),
    house.x + house.width * 112.0 / 219.0,
    house.y + house.height * (1.0 - 134.0 / 471.0) - tab.bounding_box(css("canvas")).y,
  )
  tab.pointer_down()
  tab.pointer_up()
  pass_time(tab, 1s)
  expect tally(tab).hugs == "1 hug"
}

test "they keep apart in practice, with the longest room number and a scrapbook in trouble" {
  set_time_limit(30m)
  tab = open_room("/?room=4294967295", has_touch_screen: each(false, true))
  tab.store_file("crossings/torn", "torn".bytes)
  tab.click("Show me")
  pass_time(tab, 200ms)
  expect tab.is_visible("Practice visit") and tab.is_visible(css(".trouble"))
  expect is_clear_in(tab, 320, 260) and is_clear_in(tab, 390, 780)
}

test "the help opens at its top, though it's longer than the window" {
  tab = test_tabs.open_tab("/")
  tab.resize(568, 340)
  tab.press("?")
  expect tab.bounding_box(css("dialog h2")).y > 0.0 and tab.is_focused("Back to the carpet")
}

fn is_within(inner: BoundingBox, outer: BoundingBox) -> Bool {
  outer.x <= inner.x <= outer.x + outer.width - inner.width
    and outer.y <= inner.y <= outer.y + outer.height - inner.height
}

// The help's words show only inside the box that they scroll in.
const help_pane = ":is(.help, .help *):has(> h2)"

fn shows_in_help(tab: BrowserTab, line: Str) -> Bool {
  is_within(tab.bounding_box(line), tab.bounding_box(css(help_pane)))
}

fn has_button_clear_of_help(tab: BrowserTab, width: Int, height: Int) -> Bool {
  window = BoundingBox { x: 0.0, y: 0.0, width: F64(width), height: F64(height) }
  (pane, button) = (tab.bounding_box(css(help_pane)), tab.bounding_box("Back to the carpet"))
  is_within(pane, window)
    and is_within(button, window)
    and is_within(button, tab.bounding_box(css(".help")))
    and not button.overlaps(pane)
}

test "the help's button is in view and clear of its words, which the keys scroll to the end" {
  set_time_limit(10m)
  (width, height) = each((1100, 660), (1440, 800), (390, 780), (667, 375), (320, 260))
  (first, last) = (css(".help h2"), css(".help dt", text: "How to play"))
  tab = test_tabs.open_tab("/")
  tab.resize(width, height)
  tab.press("?")
  expect shows_in_help(tab, first) and has_button_clear_of_help(tab, width, height)

  hidden = tab.bounding_box(last).y - tab.bounding_box(css(help_pane)).height
  tab.scroll_by(css(help_pane), 0.0, hidden / 2.0)
  expect not shows_in_help(tab, first) and not shows_in_help(tab, last)
  expect has_button_clear_of_help(tab, width, height)

  tab.press("end")
  expect shows_in_help(tab, last) and has_button_clear_of_help(tab, width, height)
}

// Whether any of a dialog's buttons lies on words, other than its own, that show in the pane.
fn has_button_on_words(tab: BrowserTab, pane: Str) -> Bool {
  (shown, buttons) = (tab.bounding_box(pane), tab.bounding_boxes(css("dialog button")))
  tab.bounding_boxes(css("dialog :is(h2, h3, p, li, dt, dd):not(:has(button))"))
    .any(words => buttons.any(button => button.overlaps(words) and button.overlaps(shown)))
}

test "no button lies on the help's or the scrapbook's words, in any window, however it's scrolled" {
  set_time_limit(20m)
  (key, pane) = each(("?", css(help_pane)), ("b", css(".album")))
  tab = test_tabs.open_blank_tab()
  if each(false, true) { tab.add_touch_screen() }
  tab.visit("/")
  for room in 1..=3 { save_crossing(tab, room) }
  for width in [320, 412, 740, 1920] {
    for height in [260, 481, 780, 1200] {
      tab.resize(width, height)
      tab.press(key)
      expect is_within(tab.bounding_box(css("dialog h2")), tab.bounding_box(pane))
      expect not tab.overflows_horizontally(pane)
      for distance in [0.0, 130.0, 2000.0] {
        tab.scroll_by(pane, 0.0, distance)
        expect not has_button_on_words(tab, pane)
        if key == "?" { expect has_button_clear_of_help(tab, width, height) }
      }

      tab.press("escape")
    }
  }
}

test "the keys scroll the help both ways, missing no line, and Enter or Space still closes it" {
  set_time_limit(10m)
  (back, on, closer) = each(("up", "down", "enter"), ("pageup", "pagedown", "space"))
  tab = test_tabs.open_tab("/")
  tab.resize(320, 260)
  tab.press("?")
  top = tab.bounding_box(css(".help h2")).y
  tab.press(on)
  expect 0.0 < top - tab.bounding_box(css(".help h2")).y < tab.bounding_box(css(help_pane)).height
  tab.press(back)
  expect tab.bounding_box(css(".help h2")).y == top

  for _ in 0..40 { tab.press(on) }
  expect shows_in_help(tab, css(".help dt", text: "How to play"))
  tab.press("home")
  expect tab.bounding_box(css(".help h2")).y == top
  tab.press(closer)
  expect tab.count(css("dialog")) == 0
}
