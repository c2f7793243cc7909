// Helpers for tests that look at the page. Places are in knots from the carpet's top left corner.
import json
import test_tabs { BrowserTab, TestColor, becomes_true, css, open_blank_tab, wait }
import ./rules/scrapbook { Crossing, Entry }

pub type Sight = red | blue | gold | boards | green | pyjamas | skin | white | heart | other

// In a window of this size a knot is two pixels wide. Drawing is slow, so it's off until `look`.
pub fn open_room(address: Str = "/", has_touch_screen: Bool = false) -> BrowserTab {
  tab = open_blank_tab()
  if has_touch_screen { tab.add_touch_screen() }
  tab.add_gpu()
  tab.resize(968, 552)
  tab.set_frame_rate(10)
  tab.set_gpu_drawing(false)
  tab.visit(address)
  wait(200ms)
  tab
}

pub fn look(tab: BrowserTab) {
  tab.set_gpu_drawing(true)
  wait(100ms)
}

pub fn pass_time(tab: BrowserTab, time: Duration) {
  tab.set_gpu_drawing(false)
  wait(time)
}

pub fn point_at(tab: BrowserTab, x: Int, y: Int) {
  tab.point_at(css("canvas"), F64((x + 16) * 2), F64((y + 38) * 2))
}

pub fn press_at(tab: BrowserTab, x: Int, y: Int) {
  tab.set_gpu_drawing(false)
  point_at(tab, x, y)
  tab.pointer_down()
  tab.pointer_up()
}

pub fn touch_at(tab: BrowserTab, x: Int, y: Int, finger: Int = 1) {
  tab.set_gpu_drawing(false)
  tab.finger_down(css("canvas"), F64((x + 16) * 2), F64((y + 38) * 2), finger: finger)
}

pub fn slide_to(tab: BrowserTab, x: Int, y: Int, finger: Int = 1) {
  tab.set_gpu_drawing(false)
  tab.finger_move(css("canvas"), F64((x + 16) * 2), F64((y + 38) * 2), finger: finger)
}

pub fn tab_to(tab: BrowserTab, button: Str) {
  for _ in 0..12 {
    if not tab.is_focused(button) { tab.press("tab") }
  }

  expect tab.is_focused(button)
}

pub fn colour_at(tab: BrowserTab, x: Int, y: Int) -> TestColor {
  tab.color_at(css("canvas"), F64((x + 16) * 2), F64((y + 38) * 2))
}

pub fn sight_at(tab: BrowserTab, x: Int, y: Int) -> Sight { sight_of(colour_at(tab, x, y)) }

// Whether it shows anywhere within six knots.
pub fn is_near(tab: BrowserTab, sight: Sight, x: Int, y: Int) -> Bool {
  for down in -6..=6 by 2 {
    for across in -6..=6 {
      if sight_at(tab, x + across, y + down) == sight { return true }
    }
  }

  false
}

// This goes by hue, so that a thing is known in sun or in shade.
pub fn sight_of(colour: TestColor) -> Sight {
  (r, g, b) = (Int(colour.r), Int(colour.g), Int(colour.b))
  most = max(r, max(g, b))
  range = most - min(r, min(g, b))
  if most > 220 and range < 16 { return :white }
  if range == 0 { return :other }

  hue = if most == r {
    60 * (g - b) / range
  } else if most == g {
    120 + 60 * (b - r) / range
  } else {
    240 + 60 * (r - g) / range
  }

  sight_for(hue, 100 * range / most)
}

table sight_for(hue: Int, saturation: Int) -> Sight {
  -12..=14  | 52..=100 => :red
  195..=230 | 42..=100 => :blue
  33..=60   | 62..=100 => :gold
  40..=60   | 33..=61  => :gold
  18..=24   | 36..=50  => :skin
  25..=39   | 36..=55  => :boards
  90..=170  | 18..=100 => :green
  -50..=-35 | 55..=70  => :heart
  -34..=-20 | 15..=50  => :pyjamas
  _         | _        => :other
}

// On each perch in turn, this holds Left for so many seconds and then presses Space. The next hold
// begins on landing.
pub fn run(tab: BrowserTab, holds: [Int]) {
  for seconds in holds {
    tab.key_down("left")
    pass_time(tab, 1s * seconds)
    tab.press("space")
    tab.key_up("left")
    expect becomes_true(2s, () => is_running(tab))
    expect becomes_true(2s, () => not is_running(tab))
  }
}

pub fn is_running(tab: BrowserTab) -> Bool { tab.has_text(css(".advice span"), "Run!") }

pub fn is_guided(tab: BrowserTab) -> Bool {
  pass_time(tab, 100ms)
  tab.attribute("Show me", "aria-pressed") == "true"
}

pub const plain_entry = Entry {
  tenths: 666,
  has_tea: false,
  has_tiptoe: false,
  marbles: [false; 3],
}

// This saves a crossing as another tab would.
pub fn save_crossing(tab: BrowserTab, room: Int, entry: Entry = plain_entry) {
  text = json.encode(Crossing { room: u32(room), entry })
  tab.store_file("crossings/{room}-{entry.tenths}", text.bytes)
}

pub fn rosettes_by_the_number(tab: BrowserTab) -> Text { tab.name_of(css("nav .ribbons")) }
