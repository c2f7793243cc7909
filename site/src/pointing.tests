// Where the game takes the pointer to be.
import test_tabs { BrowserTab, css }
import ./looking {
  in_pixels, is_near, look, open_room, pass_time, point_at, run, save_crossing, tally,
}

with test_tabs

// This is `point_at`, for when a dialog or its backdrop is in the way.
fn point_over_dialog(tab: BrowserTab, x: Int, y: Int, dialog: Str = css("dialog")) {
  box = tab.bounding_box(dialog)
  (across, down) = in_pixels(x, y)
  tab.point_at(dialog, across - box.x, down - box.y)
}

fn throws_at(tab: BrowserTab, x: Int, y: Int) -> Bool {
  tab.press("t")
  pass_time(tab, 1.5s)
  look(tab)
  tally(tab).socks == "1 sock" and is_near(tab, :green, x, y)
}

test "T throws at where the mouse went while the help or the scrapbook was open" {
  set_time_limit(15m)
  (key, x) = each(("?", 130), ("b", 130), ("?", 60))
  tab = open_room()
  point_at(tab, 100, 40)
  tab.press(key)
  point_over_dialog(tab, x, 180)
  tab.press("escape")
  expect throws_at(tab, x, 180) and not is_near(tab, :green, 100, 40)
}

test "T throws at where the mouse went while the arrival was showing" {
  set_time_limit(30m)
  tab = open_room()
  point_at(tab, 380, 20)
  run(tab, [5, 7, 7, 6, 4])
  pass_time(tab, 2s)
  point_over_dialog(tab, 330, 140)
  tab.press("escape")
  expect throws_at(tab, 330, 140) and not is_near(tab, :green, 380, 20)
}

// The sights show where T would throw. This is their middle, in pixels of the window.
fn sights(tab: BrowserTab) -> (F64, F64) {
  box = tab.bounding_box(css(".sights svg"))
  ((box.x + box.width / 2.0).round(), (box.y + box.height / 2.0).round())
}

fn toggle_aiming(tab: BrowserTab) { tab.press_in("Throw a sock", "enter") }

type Cover = button | help | scrapbook | question

// This moves the mouse on something that covers the room, and returns where it has gone once any
// dialog has closed again.
fn move_over(tab: BrowserTab, cover: Cover) -> (F64, F64) {
  (keys, target): (List<Text>, Text) = match cover {
    :button => ([], "Start over")
    :help => (["?"], "Back to the carpet")
    :scrapbook => (["b"], "Close the scrapbook")
    :question => (["b", "shift+tab", "enter"], "Keep it")
  }

  for key in keys { tab.press(key) }
  box = tab.bounding_box(target)
  (x, y) = (box.x.round() + 10.0, box.y.round() + 10.0)
  tab.point_at(target, x - box.x, y - box.y)
  while tab.count(css("dialog")) > 0 { tab.press("escape") }
  (x, y)
}

type Doing = pointing | dragging | aiming

test "the aim is where the mouse is, whatever it moved over and whatever it was doing" {
  set_time_limit(30m)
  (width, height) = each((968, 552), (552, 968))
  tab = open_room("/?room=1")
  tab.resize(width, height)
  save_crossing(tab, 2)
  for cover in Cover.all {
    for doing in Doing.all {
      tab.point_at(css("canvas"), 250.0, 250.0)
      if doing == :dragging { tab.pointer_down() }
      if doing == :aiming { toggle_aiming(tab) }
      mouse = move_over(tab, cover)
      if doing == :dragging { tab.pointer_up() }
      if doing != :aiming { toggle_aiming(tab) }
      expect sights(tab) == mouse
      toggle_aiming(tab)
    }
  }
}

test "an aim that you've taken by the arrows stays put until the mouse moves over the room" {
  set_time_limit(15m)
  tab = open_room("/?room=1")
  save_crossing(tab, 2)
  point_at(tab, 100, 40)
  toggle_aiming(tab)
  tab.press("down")
  for cover in Cover.all {
    _ = move_over(tab, cover)
    expect sights(tab) == in_pixels(100, 45)
  }

  point_at(tab, 130, 180)
  expect sights(tab) == in_pixels(130, 180)
}
