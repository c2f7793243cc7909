import test_tabs { BrowserTab, css }
import ./looking { open_room, pass_time, run }

with test_tabs

fn cross(tab: BrowserTab, holds: [Int]) -> List<Text> {
  run(tab, holds)
  pass_time(tab, 2s)
  [tab.texts(css(".arrival dd"))[0]] + tab.texts(css(".verdict, .winnings li"))
}

fn try_again(tab: BrowserTab) {
  tab.click("Try again")
  pass_time(tab, 300ms)
  expect tab.texts(css(".clock, .kettle")) == ["0:00", "kettle 0:40"]
}

// Keys are heard once a frame, which here is three ticks, so these runs take a tenth longer.
test "an arrival says which rosettes are new, and whether its time is the best" {
  set_time_limit(20m)
  tab = open_room()
  expect cross(tab, [7, 7, 7, 7, 7]) == [
    "41.7 s",
    "A new best time!",
    "Tea Not this time",
    "Tiptoe New!",
    "Marbles 0 of 3 collected",
  ]
  expect tab.texts(css(".kettle")) == ["boiled 0:40"]

  try_again(tab)
  expect cross(tab, [5, 7, 7, 6, 4]) == [
    "35.7 s",
    "A new best time!",
    "Tea New!",
    "Tiptoe Won, as before",
    "Marbles 0 of 3 collected",
  ]
}
