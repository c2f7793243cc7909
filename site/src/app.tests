// The page as a whole.
import test_tabs { becomes_true, css, open_tab }
import ./looking { look, open_room, pass_time, run, sight_at, tally }

with test_tabs

test "a browser with no GPU is told so" {
  expect open_tab("/").is_visible("This page needs WebGPU.")
}

test "Show me reaches the kitchen, which leads on to the next room's carpet" {
  set_time_limit(30m)
  tab = open_room()
  expect not tab.is_visible("Practice visit")
  tab.click("Show me")
  pass_time(tab, 200ms)
  expect tab.is_visible("Practice visit")
  expect becomes_true(2m, () => tab.is_visible("You reached the kitchen!"))
  expect tab.texts(css("dialog dd"))[1..] == ["0", "2", "0 of 3"]
  expect tab.has_text(css(".verdict"), "That was practice") and tab.count(css(".winnings")) == 0

  tab.click("Next room")
  pass_time(tab, 500ms)
  look(tab)
  expect not tab.is_visible("You reached the kitchen!") and tally(tab).clock == "0:00"
  expect sight_at(tab, 102, 80) == :green and sight_at(tab, 200, 125) == :red
}

// This is README.md's example.
test "five hops of ten seconds cross the first room on tiptoe, but too late for tea" {
  set_time_limit(30m)
  tab = open_room("/?room=1")
  run(tab, [10, 10, 10, 10, 10])
  pass_time(tab, 2s)
  expect tab.texts(css(".arrival dd")) == ["56.7 s", "0", "2", "0 of 3"]
  expect tab.texts(css(".winnings li"))[..2] == ["Tea Not this time", "Tiptoe New!"]
}
