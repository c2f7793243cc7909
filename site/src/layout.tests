// Where the words and buttons are, against where the house is really drawn.
import test_tabs { BoundingBox, BrowserTab, css }
import ./looking { look, open_room }

with test_tabs

// The outdoors is dark and the walls are pale, so this walks in from each edge of the canvas.
fn find_house(tab: BrowserTab) -> BoundingBox {
  look(tab)
  canvas = tab.bounding_box(css("canvas"))
  (x, y) = (canvas.width / 2.0, canvas.height / 2.0)
  left = depth_of_outdoors(tab, depth => (depth, y))
  right = depth_of_outdoors(tab, depth => (canvas.width - 1.0 - depth, y))
  top = depth_of_outdoors(tab, depth => (x, depth))
  bottom = depth_of_outdoors(tab, depth => (x, canvas.height - 1.0 - depth))

  // The whole house shows.
  expect [left, right, top, bottom].all(depth => depth > 0.0)
  BoundingBox {
    x: canvas.x + left,
    y: canvas.y + top,
    width: canvas.width - left - right,
    height: canvas.height - top - bottom,
  }
}

fn depth_of_outdoors(tab: BrowserTab, spot_at: fn(F64) -> (F64, F64)) -> F64 {
  var depth = 0.0
  loop {
    (x, y) = spot_at(depth)
    if tab.color_at(css("canvas"), x, y).r > 100 { return depth }
    depth += 1.0
  }
}

fn expect_clear_house(tab: BrowserTab, width: Int, height: Int) {
  tab.resize(width, height)
  house = find_house(tab)
  for words in tab.bounding_boxes(css("h1, h2, p, li, button")) {
    expect not words.overlaps(house)
    expect 0.0 <= words.x and words.x + words.width <= F64(width)
    expect 0.0 <= words.y and words.y + words.height <= F64(height)
  }
}

test "on a phone, the whole house shows, and no word or button lies on it or is cut off" {
  set_time_limit(5m)
  tab = open_room("/?room=50")
  for (width, height) in [(667, 375), (780, 360), (844, 390), (390, 780)] {
    expect_clear_house(tab, width, height)
  }
}
