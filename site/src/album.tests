import test_tabs { BrowserTab, css, open_tab, wait }
import ./looking { Tally, open_room, pass_time, plain_entry, save_crossing, sight_of, tally }

with test_tabs

fn open_with_rooms(rooms: [Int]) -> BrowserTab {
  tab = open_tab("/?room=1")
  for room in rooms {
    entry = Entry {
      tenths: 300 + room * 7,
      has_tea: room % 2 == 1,
      has_tiptoe: room % 3 == 1,
      marbles: [room % 4 == 1, room % 4 != 2, room % 4 == 1],
    }

    save_crossing(tab, room, entry: entry)
  }

  tab.reload()
  wait(200ms)
  tab
}

test "an empty scrapbook says so, and how each rosette is won" {
  set_time_limit(10m)
  tab = open_room()
  tab.click("Scrapbook")
  expect tab.is_visible("0 rosettes from 0 rooms") and tab.has_text(css(".blank"), "Nothing here")
  expect tab.texts(css(".legend li")) == [
    "Tea: Reach the kitchen before the kettle boils.",
    "Tiptoe: Cross with no hug, and throw no sock.",
    "Marbles: Bring all three to the kitchen, in one visit or several.",
  ]

  tab.click("Close the scrapbook")
  expect tab.count(css("dialog")) == 0
}

test "each crossed room is listed in number order with all that it has, even one with no rosette" {
  set_time_limit(10m)
  tab = open_with_rooms([10, 2, 1])
  save_crossing(tab, 10, entry: Entry {
    ..plain_entry,
    has_tea: true,
    marbles: [false, false, true],
  })

  tab.press("b")
  wait(200ms)
  expect tab.is_visible("5 rosettes from 3 rooms")
  expect tab.texts(css(".cards li")) == [
    "Room 1 Tabriz medallion 3 of 3 marbles Best 30.7 s",
    "Room 2 Bokhara guls 0 of 3 marbles Best 31.4 s",
    "Room 10 Suzani suns 1 of 3 marbles Best 37.0 s",
  ]

  expect [1, 2, 3].map(number => tab.name_of(css(".cards li:nth-child({number}) .ribbons")))
    == ["Rosettes: Tea, Tiptoe, Marbles", "Rosettes: none", "Rosettes: Tea, Tiptoe"]
}

const fringe = 5.0

// Whether the swatch on this card has that room's colours, at a grid of places all over it.
fn shows_carpet_of(tab: BrowserTab, card: Int, room: u32) -> Bool {
  target = css(".cards li:nth-child({card}) canvas")
  tab.hover(css(".cards li:nth-child({card})"))
  wait(500ms)
  (box, pattern) = (tab.bounding_box(target), Design(room).pattern())
  matches = List.filled_by(60, n => (20 + n % 10 * 40, 10 + n / 10 * 36)).count(((x, y)) => {
    pixels_per_knot = (box.width - 2.0 * fringe) / 400.0
    seen = tab.color_at(target, fringe + F64(x + 1) * pixels_per_knot, F64(y + 1) * pixels_per_knot)
    sight_of(seen).name == pattern[y * 400 + x].colour.name
  })

  matches >= 50
}

test "each card has a swatch of its own carpet, even one that has to be scrolled to" {
  set_time_limit(30m)
  tab = open_with_rooms(List.filled_by(40, n => n + 1))
  tab.press("b")
  expect tab.count(css(".cards li")) == 40
  expect shows_carpet_of(tab, 1, 1) and shows_carpet_of(tab, 40, 40)
  expect not shows_carpet_of(tab, 40, 1)
}

test "the scrapbook fits a phone, and the smallest window" {
  set_time_limit(10m)
  tab = open_with_rooms([1, 2, 4_000_000_000])
  (width, height) = each((390, 780), (320, 260))
  tab.resize(width, height)
  tab.press("b")
  box = tab.bounding_box(css("dialog"))
  expect box.x >= 0.0 and box.x + box.width <= F64(width) and box.y + box.height <= F64(height)
  expect not tab.overflows_horizontally(css("dialog, .cards button"))
}

test "choosing a room with the keyboard starts it afresh, even if it's the one that you're in" {
  set_time_limit(15m)
  tab = open_room()
  for room in [1, 3] { save_crossing(tab, room) }
  tab.press("t")
  pass_time(tab, 1.5s)
  (cards_on, room, kettle) = each((1, 1, "0:40"), (2, 3, "0:48"))
  tab.press("b")
  for _ in 0..cards_on { tab.press("tab") }
  tab.press("space")
  pass_time(tab, 1.5s)
  expect tab.address() == "/?room={room}" and tab.count(css("dialog")) == 0
  expect tally(tab) == Tally { kettle: "kettle {kettle}" }

  tab.press("t")
  pass_time(tab, 200ms)
  expect tally(tab).socks == "1 sock"
}
