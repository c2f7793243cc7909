// Helpers for tests that look at the page. Places are in knots from the carpet's top left corner.
import test_tabs { BrowserTab, TestColor, css, open_blank_tab, wait }

pub type Sight = red | blue | gold | boards | other

// In a window of this size a knot is two pixels wide. Drawing is slow, so it's off until `look`.
pub fn open_room(address: Str = "/") -> BrowserTab {
  tab = open_blank_tab()
  tab.add_gpu()
  tab.resize(968, 552)
  tab.set_frame_rate(10)
  tab.set_gpu_drawing(false)
  tab.visit(address)
  wait(200ms)
  tab
}

pub fn look(tab: BrowserTab) {
  tab.set_gpu_drawing(true)
  wait(100ms)
}

pub fn pass_time(tab: BrowserTab, time: Duration) {
  tab.set_gpu_drawing(false)
  wait(time)
}

pub fn point_at(tab: BrowserTab, x: Int, y: Int) {
  tab.point_at(css("canvas"), F64((x + 16) * 2), F64((y + 38) * 2))
}

pub fn press_at(tab: BrowserTab, x: Int, y: Int) {
  tab.set_gpu_drawing(false)
  point_at(tab, x, y)
  tab.pointer_down()
  tab.pointer_up()
}

pub fn colour_at(tab: BrowserTab, x: Int, y: Int) -> TestColor {
  tab.color_at(css("canvas"), F64((x + 16) * 2), F64((y + 38) * 2))
}

pub fn sight_at(tab: BrowserTab, x: Int, y: Int) -> Sight { sight_of(colour_at(tab, x, y)) }

// This goes by hue, so that a thing is known in sun or in shade.
pub fn sight_of(colour: TestColor) -> Sight {
  red = max(Int(colour.r), 1)
  match (100 * Int(colour.g) / red, 100 * Int(colour.b) / red) {
    (0..=50, 0..=42) => :red
    (150..=260, 210..=480) => :blue
    (64..=90, 10..=32) | (86..=100, 33..=62) => :gold
    (74..=85, 45..=62) => :boards
    else => :other
  }
}
