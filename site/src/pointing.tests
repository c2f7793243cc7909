// Where the game takes the pointer to be.
import test_tabs { BrowserTab, css }
import ./looking { is_near, look, open_room, pass_time, point_at }

with test_tabs

// This is `point_at`, for when a dialog or its backdrop is in the way.
fn point_over_dialog(tab: BrowserTab, x: Int, y: Int, dialog: Str = css("dialog")) {
  box = tab.bounding_box(dialog)
  tab.point_at(dialog, F64((x + 16) * 2) - box.x, F64((y + 38) * 2) - box.y)
}

fn throws_at(tab: BrowserTab, x: Int, y: Int) -> Bool {
  tab.press("t")
  pass_time(tab, 1.5s)
  look(tab)
  tab.is_visible("1 sock") and is_near(tab, :green, x, y)
}

test "T throws at where the mouse went while the help or the scrapbook was open" {
  set_time_limit(15m)
  (key, x) = each(("?", 130), ("b", 130), ("?", 60))
  tab = open_room()
  point_at(tab, 100, 40)
  tab.press(key)
  point_over_dialog(tab, x, 180)
  tab.press("escape")
  expect throws_at(tab, x, 180) and not is_near(tab, :green, 100, 40)
}

test "T throws at where the mouse went while the arrival was showing" {
  set_time_limit(30m)
  tab = open_room()
  point_at(tab, 380, 20)
  looking.run(tab, [5, 7, 7, 6, 4])
  pass_time(tab, 2s)
  point_over_dialog(tab, 330, 140)
  tab.press("escape")
  expect throws_at(tab, 330, 140) and not is_near(tab, :green, 380, 20)
}
