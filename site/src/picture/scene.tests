// What the GPU draws, read back from the canvas.
import test_tabs { BrowserTab, css }
import ../looking {
  colour_at, is_near, look, open_room, pass_time, point_at, press_at, sight_at, sight_of, tally,
}
import ../rules/floor { Point, distance, knot }
import ../rules/furnishing
import ../rules/loom { Pattern }
import ../rules/tuft { Colour }
import ../weaves/design { Design }

with test_tabs

test "a dangled foot bares the boards, and strands the blues that didn't hear it" {
  set_time_limit(15m)
  tab = open_room()
  look(tab)
  expect sight_at(tab, 150, 40) == :red and sight_at(tab, 60, 5) != :boards
  expect sight_at(tab, 200, 75) == :red and sight_at(tab, 210, 42) == :blue
  expect sight_at(tab, 200, 100) == :gold

  press_at(tab, 100, 100)
  pass_time(tab, 5s)
  look(tab)
  expect sight_at(tab, 150, 40) == :boards and sight_at(tab, 60, 5) == :boards
  expect sight_at(tab, 210, 42) == :blue and sight_at(tab, 300, 40) == :red
  expect is_near(tab, :red, 72, 90) and is_near(tab, :blue, 72, 90)
  expect [90, 100, 110].any(y => is_near(tab, :gold, 72, y))
}

test "a tall window shows the house on end, and the arrow keys turn with it" {
  set_time_limit(15m)
  tab = open_room()
  tab.resize(552, 968 + 190)
  look(tab)
  expect sight_of(tab.color_at(css("canvas"), 276.0, 536.0)) == :gold
  expect sight_of(tab.color_at(css("canvas"), 156.0, 636.0)) == :red

  tab.key_down("up")
  pass_time(tab, 2s)
  look(tab)
  expect sight_of(tab.color_at(css("canvas"), 156.0, 636.0)) == :boards
  expect sight_of(tab.color_at(css("canvas"), 226.0, 536.0)) == :boards
}

// The colour at a place, unless it's near enough to another colour for the two to blend.
fn plain_colour(pattern: Pattern, x: Int, y: Int) -> Colour? {
  around = List.filled_by(16, n => pattern[(y - 2 + n / 4) * 400 + x - 2 + n % 4].colour)
  if around.all(colour => colour == around[0]) { around[0] } else { none }
}

// The first screen has a target, a dotted line and a ring around the footstool.
fn is_chalked(x: Int, y: Int) -> Bool {
  at = Point.nearest(x * knot, y * knot)
  distance(at, Point.nearest(14 * knot, 185 * knot)) < 12 * knot
    or 17 * knot < distance(at, Point.nearest(101 * knot, 141 * knot)) < 23 * knot
    or (46 < x < 85 and (y - 116 - (x - 24) * 25 / 77).abs() < 3)
}

test "chalk marks the target and the next perch" {
  set_time_limit(15m)
  tab = open_room()
  look(tab)
  expect sight_at(tab, 14, 185) == :white and is_near(tab, :white, 121, 141)
  expect is_near(tab, :white, 62, 128) and not is_near(tab, :white, 209, 124)
}

test "the pattern shows knot for knot, and furniture covers it just where you can stand" {
  set_time_limit(15m)
  tab = open_room()
  look(tab)
  (perches, pattern) = (furnishing.furnish(1).perches, Design(1).pattern())
  for y in 4..198 by 8 {
    for x in 4..398 by 8 {
      gap = perches.map(perch => perch.gap_to(Point.nearest(x * knot, y * knot))).min() else 0
      if is_chalked(x, y) { continue }
      if gap < -knot {
        expect sight_at(tab, x, y) is not :red | :blue
      } else if gap > knot and plain_colour(pattern, x, y) is some(colour) {
        // If that's the white of a peeping eye, its neighbour is asked instead.
        sight = sight_at(tab, x, y)
        expect (if sight == :other { sight_at(tab, x - 1, y - 1) } else { sight }).name
          == colour.name
      }
    }
  }

  expect sight_at(tab, 40, 95) == :green and sight_at(tab, 101, 132) == :green
  expect is_near(tab, :green, 415, 100)
}

test "you dangle a stockinged foot, and dash over bare boards to the footstool" {
  set_time_limit(15m)
  tab = open_room()
  look(tab)
  expect is_near(tab, :pyjamas, 24, 116)

  press_at(tab, 24, 195)
  pass_time(tab, 9s)
  look(tab)
  expect is_near(tab, :pyjamas, 24, 167) and is_near(tab, :green, 24, 185)
  expect sight_at(tab, 65, 150) == :boards

  press_at(tab, 101, 140)
  pass_time(tab, 2s)
  look(tab)
  expect is_near(tab, :pyjamas, 101, 140)
}

test "dashing too soon buries you, and then you're back on the sofa" {
  set_time_limit(15m)
  tab = open_room()
  tab.set_reduced_motion(true)  // This keeps the view from leaning in.
  tab.press("space")
  pass_time(tab, 2.8s)
  look(tab)
  expect is_near(tab, :red, 56, 123) and sight_at(tab, 150, 40) == :boards
  expect [(72, 123), (65, 105), (65, 141), (22, 123)].any(((x, y)) => is_near(tab, :heart, x, y))
  expect not is_near(tab, :pyjamas, 47, 123) and not is_near(tab, :pyjamas, 24, 116)

  pass_time(tab, 1s)
  look(tab)
  expect is_near(tab, :pyjamas, 24, 116)
}

test "a thrown sock lies on top of the heap that it gathers" {
  set_time_limit(15m)
  tab = open_room()
  tab.click("Throw a sock")
  expect tab.is_visible("Press where the sock should land.")
  press_at(tab, 140, 60)
  pass_time(tab, 3s)
  look(tab)
  expect is_near(tab, :green, 140, 60) and sight_at(tab, 280, 150) == :boards
  expect tally(tab).socks == "1 sock" and is_near(tab, :pyjamas, 24, 116)
  expect sight_at(tab, 29, 113) == :skin and sight_at(tab, 29, 118) != :skin

  point_at(tab, 70, 30)
  tab.press("t")
  pass_time(tab, 1s)
  look(tab)
  expect is_near(tab, :green, 70, 30) and tab.is_disabled("Throw a sock")
  expect sight_at(tab, 29, 118) == :skin
}

test "a close-up is centred on you, and the pointer still means what's under it" {
  set_time_limit(15m)
  tab = open_room()
  tab.click("Look closer")
  pass_time(tab, 3s)
  look(tab)
  expect is_near(tab, :pyjamas, 78, 112) and sight_at(tab, 265, 150) == :green

  press_at(tab, 265, 150)
  pass_time(tab, 2.5s)
  look(tab)
  expect tally(tab).hugs == "1 hug"

  // There's no chalk during a hug, so these are the whites of the heap's eyes.
  expect [90, 100, 110].any(y => is_near(tab, :white, 155, y))
}

test "a marble shows once the carpet has left it, and is gone once you've fetched it" {
  set_time_limit(15m)
  tab = open_room()
  look(tab)
  expect not is_near(tab, :green, 77, 166)

  press_at(tab, 0, 170)
  pass_time(tab, 11s)
  look(tab)
  expect is_near(tab, :green, 77, 166)

  press_at(tab, 77, 166)
  pass_time(tab, 2s)
  look(tab)
  expect not is_near(tab, :green, 77, 166) and tally(tab).marbles == "1 of 3 marbles"
}

fn by_the_stove(tab: BrowserTab) -> List<Int> {
  look(tab)
  List.filled_by(14 * 14, n => colour_at(tab, 411 + n % 14 * 2, 52 + n / 14 * 2).b)
}

test "the kettle steams harder as the clock runs, and then boils over a flame" {
  set_time_limit(30m)
  tab = open_room()
  cold = by_the_stove(tab)
  press_at(tab, 24, 116)
  var steam = List<Int>(), flames = List<Bool>()
  for time in [15s, 24s, 1s] {
    pass_time(tab, time)
    now = by_the_stove(tab)
    steam.push(List.filled_by(now.size, n => (now[n] - cold[n]).abs()).count(change => change > 12))
    flames.push(is_near(tab, :red, 446, 45))
  }

  expect 0 < steam[0] and 2 * steam[0] < steam[1] and 2 * steam[1] < steam[2]
  expect flames == [false, false, true] and tally(tab).kettle == "boiled 0:40"
}
