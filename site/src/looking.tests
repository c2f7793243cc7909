// Helpers for tests that play the page and look at it. Places are in knots from the carpet's top
// left corner.
import json
import test_tabs { BrowserTab, TestColor, becomes_true, css, open_blank_tab, wait }
import ./rules/scrapbook { Crossing, Entry }
import ./session { Reading }

pub type Sight = red | blue | gold | boards | green | pyjamas | skin | white | heart | other

// In a window of this size a knot is two pixels wide. Drawing is slow, so it's off until `look`.
pub fn open_room(address: Str = "/", has_touch_screen: Bool = false) -> BrowserTab {
  tab = open_blank_tab()
  if has_touch_screen { tab.add_touch_screen() }
  tab.add_gpu()
  tab.resize(968, 552)
  tab.set_frame_rate(10)
  tab.set_gpu_drawing(false)
  tab.visit(address)
  wait(200ms)
  tab
}

pub fn look(tab: BrowserTab) {
  tab.set_gpu_drawing(true)
  wait(100ms)
}

pub fn pass_time(tab: BrowserTab, time: Duration) {
  tab.set_gpu_drawing(false)
  wait(time)
}

// Where a place shows in the window that `open_room` opens.
pub fn in_pixels(x: Int, y: Int) -> (F64, F64) { (F64((x + 16) * 2), F64((y + 38) * 2)) }

pub fn point_at(tab: BrowserTab, x: Int, y: Int) {
  (across, down) = in_pixels(x, y)
  tab.point_at(css("canvas"), across, down)
}

pub fn press_at(tab: BrowserTab, x: Int, y: Int) {
  tab.set_gpu_drawing(false)
  point_at(tab, x, y)
  tab.pointer_down()
  tab.pointer_up()
}

pub fn touch_at(tab: BrowserTab, x: Int, y: Int, finger: Int = 1) {
  tab.set_gpu_drawing(false)
  (across, down) = in_pixels(x, y)
  tab.finger_down(css("canvas"), across, down, finger: finger)
}

pub fn slide_to(tab: BrowserTab, x: Int, y: Int, finger: Int = 1) {
  tab.set_gpu_drawing(false)
  (across, down) = in_pixels(x, y)
  tab.finger_move(css("canvas"), across, down, finger: finger)
}

pub fn tab_to(tab: BrowserTab, button: Str) {
  for _ in 0..12 {
    if not tab.is_focused(button) { tab.press("tab") }
  }

  expect tab.is_focused(button)
}

pub fn colour_at(tab: BrowserTab, x: Int, y: Int) -> TestColor {
  (across, down) = in_pixels(x, y)
  tab.color_at(css("canvas"), across, down)
}

pub fn sight_at(tab: BrowserTab, x: Int, y: Int) -> Sight { sight_of(colour_at(tab, x, y)) }

// Whether it shows anywhere within six knots.
pub fn is_near(tab: BrowserTab, sight: Sight, x: Int, y: Int) -> Bool {
  for down in -6..=6 by 2 {
    for across in -6..=6 {
      if sight_at(tab, x + across, y + down) == sight { return true }
    }
  }

  false
}

// This goes by hue, so that a thing is known in sun or in shade.
pub fn sight_of(colour: TestColor) -> Sight {
  (r, g, b) = (Int(colour.r), Int(colour.g), Int(colour.b))
  most = max(r, max(g, b))
  range = most - min(r, min(g, b))
  if most > 220 and range < 16 { return :white }
  if range == 0 { return :other }

  hue = if most == r {
    60 * (g - b) / range
  } else if most == g {
    120 + 60 * (b - r) / range
  } else {
    240 + 60 * (r - g) / range
  }

  sight_for(hue, 100 * range / most)
}

table sight_for(hue: Int, saturation: Int) -> Sight {
  -12..=14  | 52..=100 => :red
  195..=230 | 42..=100 => :blue
  33..=60   | 62..=100 => :gold
  40..=60   | 33..=61  => :gold
  18..=24   | 36..=50  => :skin
  25..=39   | 36..=55  => :boards
  90..=170  | 18..=100 => :green
  -50..=-35 | 55..=70  => :heart
  -34..=-20 | 15..=50  => :pyjamas
  _         | _        => :other
}

pub fn hold(tab: BrowserTab, key: Str, time: Duration) {
  tab.key_down(key)
  pass_time(tab, time)
  tab.key_up(key)
}

// On each perch in turn, this holds Left for so many seconds, and presses Space before it lets go.
// The next hold begins on landing.
pub fn run(tab: BrowserTab, holds: [Int]) {
  for seconds in holds {
    tab.key_down("left")
    pass_time(tab, 1s * seconds)
    tab.press("space")
    tab.key_up("left")
    expect becomes_true(2s, () => is_running(tab))
    expect becomes_true(2s, () => not is_running(tab))
  }
}

// What the heading counts. The defaults are how a visit to room 1 begins.
pub data Tally {
  socks: Text = "2 socks",
  hugs: Text = "0 hugs",
  marbles: Text = "0 of 3 marbles",
  clock: Text = "0:00",
  kettle: Text = "kettle 0:40",
}

pub fn tally(tab: BrowserTab) -> Tally {
  [socks, hugs, marbles, times] = tab.texts(css(".tally li")) else panic("it has four parts")
  (clock, some(kettle)) = times.cut(' ') else panic("the kettle's time is beside the clock")
  Tally { socks, hugs, marbles, clock, kettle }
}

pub fn Tally.socks_and_hugs(self) -> Text { "{@socks}, {@hugs}" }

pub fn advice(tab: BrowserTab) -> Text {
  [words] = tab.texts(css(".advice span")) else panic("one piece of advice shows")
  words
}

pub fn is_running(tab: BrowserTab) -> Bool { advice(tab).contains("Run!") }

pub fn has_foot_out(tab: BrowserTab) -> Bool { advice(tab).contains("When the way is bare") }

// This tells which perch you're on. The advice names the next in this way only while a foot is out.
pub fn next_perch(tab: BrowserTab) -> Text? {
  words = advice(tab)
  Text((try words.strip_prefix("When the way is bare, press the ")).cut_text(" to dash").0)
}

pub fn is_guided(tab: BrowserTab) -> Bool {
  pass_time(tab, 100ms)
  tab.attribute("Show me", "aria-pressed") == "true"
}

// The button and the key that open a dialog, and the button that closes it.
pub data DialogControls { opener: Text, key: Text, closer: Text }

pub table controls_of(shown: Reading) -> DialogControls {
  :help      => DialogControls { opener: "How to play", key: "?", closer: "Back to the carpet" }
  :scrapbook => DialogControls { opener: "Scrapbook", key: "b", closer: "Close the scrapbook" }
}

pub const plain_entry = Entry {
  tenths: 666,
  has_tea: false,
  has_tiptoe: false,
  marbles: [false; 3],
}

// This saves a crossing as another tab would.
pub fn save_crossing(tab: BrowserTab, room: Int, entry: Entry = plain_entry) {
  text = json.encode(Crossing { room: u32(room), entry })
  tab.store_file("crossings/{room}-{entry.tenths}", text.bytes)
}

pub fn rosettes_by_the_number(tab: BrowserTab) -> Text { tab.name_of(css("nav .ribbons")) }
