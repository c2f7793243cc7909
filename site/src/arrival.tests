import test_tabs { BrowserTab, css }
import ./looking {
  Tally, is_near, look, open_room, pass_time, press_at, rosettes_by_the_number, run, sight_at,
  tally,
}

with test_tabs

fn cross(tab: BrowserTab, holds: [Int]) -> List<Text> {
  run(tab, holds)
  pass_time(tab, 2s)
  [tab.texts(css(".arrival dd"))[0]] + tab.texts(css(".verdict, .winnings li"))
}

fn try_again(tab: BrowserTab) {
  tab.press_in("Try again", "space")
  pass_time(tab, 300ms)
  expect tally(tab).clock == "0:00" and tally(tab).kettle == "kettle 0:40"
}

// Keys are heard once a frame, which here is three ticks, so these runs take a tenth longer.
test "an arrival says which rosettes are new, and whether its time is the best" {
  set_time_limit(40m)
  tab = open_room()
  expect cross(tab, [7, 7, 7, 7, 7]) == [
    "41.7 s",
    "A new best time!",
    "Tea Not this time",
    "Tiptoe New!",
    "Marbles 0 of 3 collected",
  ]
  expect tally(tab).kettle == "boiled 0:40"

  try_again(tab)
  expect cross(tab, [5, 7, 7, 6, 4]) == [
    "35.7 s",
    "A new best time!",
    "Tea New!",
    "Tiptoe Won, as before",
    "Marbles 0 of 3 collected",
  ]

  try_again(tab)
  expect cross(tab, [12, 12, 12, 12, 12])[..4]
    == ["66.7 s", "Your best is still 35.7 s.", "Tea Not this time", "Tiptoe Won, as before"]
  tab.press("b")
  expect tab.texts(css(".total, .cards li"))
    == ["2 rosettes from 1 room", "Room 1 Tabriz medallion 0 of 3 marbles Best 35.7 s"]
}

fn fetch_first_marble(tab: BrowserTab, is_collected: Bool) {
  press_at(tab, 0, 170)
  pass_time(tab, 11s)
  look(tab)
  expect is_near(tab, :green, 77, 166) == not is_collected
  expect (sight_at(tab, 77, 166) == :other) == is_collected

  press_at(tab, 77, 166)
  pass_time(tab, 2s)
  expect tally(tab).marbles == "1 of 3 marbles"
}

test "a marble is collected only in the kitchen, and then looks different but can still be fetched" {
  set_time_limit(40m)
  tab = open_room()
  fetch_first_marble(tab, is_collected: false)
  tab.click("Start over")
  pass_time(tab, 300ms)

  fetch_first_marble(tab, is_collected: false)
  expect cross(tab, [7, 7, 6, 4]).last() == "Marbles 1 of 3 collected"
  try_again(tab)
  fetch_first_marble(tab, is_collected: true)
}

test "a visit in which Show me was on for a moment is practice, and the next one counts" {
  set_time_limit(40m)
  tab = open_room()
  for _ in 0..2 { tab.click("Show me") }
  expect cross(tab, [5, 7, 7, 6, 4])[1..]
    == ["That was practice, since Show me was on, so nothing is recorded."]
  expect tab.is_visible("Practice visit")

  tab.click(css(".arrival button", text: "Scrapbook"))
  expect tab.is_visible("0 rosettes from 0 rooms")
  tab.press("escape")
  try_again(tab)
  expect not tab.is_visible("Practice visit")
  expect cross(tab, [5, 7, 7, 6, 4])[1..4] == ["A new best time!", "Tea New!", "Tiptoe New!"]
}

test "R and ? do nothing while the arrival shows, and starting over afterward keeps the rosettes" {
  set_time_limit(30m)
  tab = open_room()
  _ = cross(tab, [5, 7, 7, 6, 4])
  for key in ["r", "?"] { tab.press(key) }
  pass_time(tab, 1s)
  expect tab.is_visible("You reached the kitchen!") and tab.count(css(".help")) == 0
  expect tally(tab).clock == "0:35"

  for key in ["escape", "r"] { tab.press(key) }
  pass_time(tab, 300ms)
  expect tally(tab) == Tally {} and rosettes_by_the_number(tab) == "Rosettes: Tea, Tiptoe"
}

test "a marble that's fetched from behind the footstool is brought to the kitchen on tiptoe" {
  set_time_limit(40m)
  tab = open_room()
  run(tab, [10])
  press_at(tab, 73, 112)
  pass_time(tab, 10s)
  press_at(tab, 77, 166)
  pass_time(tab, 5s)
  expect cross(tab, [12, 12, 12, 12]).has("Tiptoe New!")
  expect tab.texts(css(".arrival dd"))[1..] == ["0", "2", "1 of 3"]
}
