// Where the words and buttons are, against where the house is really drawn.
import test_tabs { BoundingBox, BrowserTab, css }
import ./looking { look, open_room }

with test_tabs

// The outdoors is dark and the walls are pale, so this walks in from each edge of the canvas.
fn find_house(tab: BrowserTab) -> BoundingBox {
  look(tab)
  canvas = tab.bounding_box(css("canvas"))
  (x, y) = (canvas.width / 2.0, canvas.height / 2.0)
  left = depth_of_outdoors(tab, depth => (depth, y))
  right = depth_of_outdoors(tab, depth => (canvas.width - 1.0 - depth, y))
  top = depth_of_outdoors(tab, depth => (x, depth))
  bottom = depth_of_outdoors(tab, depth => (x, canvas.height - 1.0 - depth))

  // The whole house shows.
  expect [left, right, top, bottom].all(depth => depth > 0.0)
  BoundingBox {
    x: canvas.x + left,
    y: canvas.y + top,
    width: canvas.width - left - right,
    height: canvas.height - top - bottom,
  }
}

fn depth_of_outdoors(tab: BrowserTab, spot_at: fn(F64) -> (F64, F64)) -> F64 {
  var depth = 0.0
  loop {
    (x, y) = spot_at(depth)
    if tab.color_at(css("canvas"), x, y).r > 100 { return depth }
    depth += 1.0
  }
}

fn is_clear_in(tab: BrowserTab, width: Int, height: Int) -> Bool {
  tab.resize(width, height)
  house = find_house(tab)
  tab.bounding_boxes(css("h1, h2, p, li, button")).all(words => {
    not words.overlaps(house)
      and 0.0 <= words.x <= F64(width) - words.width
      and 0.0 <= words.y <= F64(height) - words.height
  })
}

const phones = [(667, 375), (780, 360), (844, 390), (390, 780)]

test "on a phone, the whole house shows, and no word or button lies on it or is cut off" {
  set_time_limit(5m)
  tab = open_room("/?room=50")
  expect phones.filter(((width, height)) => not is_clear_in(tab, width, height)) == []
}

// The first room has the longest advice, and a touch screen gets larger buttons.
test "the words and the house keep apart in a window of any shape, for a mouse or a finger" {
  set_time_limit(10m)
  tab = open_room(has_touch_screen: each(false, true))
  windows = [320, 412, 568, 740, 1100].flat_map(
    width => [260, 340, 481, 640].map(height => (width, height))
  )
  expect windows.filter(((width, height)) => not is_clear_in(tab, width, height)) == []
}
