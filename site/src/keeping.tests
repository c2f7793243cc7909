import test_tabs { BrowserTab, becomes_true, css, open_tab, role, wait }
import ./looking {
  is_running, open_room, pass_time, plain_entry, rosettes_by_the_number, run, save_crossing, tally,
}

with test_tabs

test "a crossing is kept from the moment of arrival, whatever is done in the kitchen" {
  set_time_limit(30m)
  tab = open_room()
  expect rosettes_by_the_number(tab) == "Rosettes: none"
  run(tab, [5, 7, 7, 6, 4])
  expect rosettes_by_the_number(tab) == "Rosettes: Tea, Tiptoe"

  tab.press("t")
  pass_time(tab, 200ms)
  expect tally(tab).socks == "1 sock" and tab.has_text(css("nav h2"), "Room 1")
  tab.reload()
  pass_time(tab, 300ms)
  expect tab.address() == "/?room=1" and rosettes_by_the_number(tab) == "Rosettes: Tea, Tiptoe"

  tab.visit("/")
  pass_time(tab, 300ms)
  expect tab.address() == "/?room=2" and rosettes_by_the_number(tab) == "Rosettes: none"
}

test "with no room in the address, the game starts in the lowest that's uncrossed, and stays there" {
  set_time_limit(10m)
  tab = open_tab("/?room=9")
  for room in [0, 1, 2, 4] { save_crossing(tab, room) }
  tab.visit(each("/", "/?room=attic"))
  wait(200ms)
  expect tab.has_text(css("nav h2"), "Room 3")

  save_crossing(tab, 3, entry: Entry { ..plain_entry, has_tea: true })
  wait(200ms)
  expect tab.address() == "/?room=3" and rosettes_by_the_number(tab) == "Rosettes: Tea"
}

test "a crossing that can't be read is left alone, and the page says so" {
  set_time_limit(15m)
  tab = open_room()
  save_crossing(tab, 1)
  tab.store_file("crossings/torn", `{"room":2,"ent`.bytes)
  tab.visit("/")
  pass_time(tab, 300ms)
  expect tab.texts(role(:alert)) == ["Part of your scrapbook can't be read."]

  tab.press("t")
  pass_time(tab, 200ms)
  expect tab.has_text(css("nav h2"), "Room 2") and tally(tab).socks == "1 sock"
  expect tab.stored_file("crossings/torn") is not none
}

test "a crossing that can't be saved still shows, and the page says so" {
  set_time_limit(30m)
  tab = open_room()
  tab.set_storage_full(true)
  expect tab.count(css(".trouble")) == 0
  run(tab, [5, 7, 7, 6, 4])
  pass_time(tab, 2s)
  expect tab.texts(css(".arrival .trouble")) == ["Your scrapbook can't be saved."]

  tab.click("Try again")
  pass_time(tab, 300ms)
  expect tab.texts(css("footer .trouble")) == ["Your scrapbook can't be saved."]
  expect rosettes_by_the_number(tab) == "Rosettes: Tea, Tiptoe"

  // Once there's room, it's saved along with the next, which is too slow for Tea.
  tab.set_storage_full(false)
  run(tab, [7, 7, 7, 7, 7])
  pass_time(tab, 500ms)
  expect tab.count(css(".trouble")) == 0
  tab.reload()
  pass_time(tab, 300ms)
  expect rosettes_by_the_number(tab) == "Rosettes: Tea, Tiptoe"
}

// This opens the scrapbook if it's closed.
fn rooms_listed(tab: BrowserTab) -> List<Text> {
  if tab.count(css(".album")) == 0 { tab.press("b") }
  wait(200ms)
  tab.texts(css(".cards strong"))
}

fn ask_to_forget(tab: BrowserTab, answer: Str) {
  tab.click("Forget everything")
  tab.click(answer)
}

test "two tabs share the scrapbook, and forget it together, though both stand in their kitchens" {
  set_time_limit(40m)
  first = open_room("/?room=10")
  run(first, [8, 5, 7, 7, 4])
  expect rooms_listed(first) == ["Room 10"]
  second = open_room("/?room=2")
  run(second, [8, 8, 4, 7, 3])
  wait(2s)
  expect [first, second].all(tab => rooms_listed(tab) == ["Room 2", "Room 10"])

  ask_to_forget(first, "Keep it")
  expect [first, second].all(tab => rooms_listed(tab) == ["Room 2", "Room 10"])

  ask_to_forget(first, "Forget it all")
  second.press("escape")
  wait(1s)
  expect second.is_visible("You reached the kitchen!")
  expect [first, second].all(tab => rooms_listed(tab) == [])
  for tab in [first, second] {
    tab.reload()
    expect rooms_listed(tab) == [] and tab.is_visible("0 rosettes from 0 rooms")
  }
}

test "two tabs that cross the same room at once each add what they won" {
  set_time_limit(40m)
  (tidy, hasty) = (open_room(), open_room())

  // One starts too soon for Tea, and the other throws a sock, but they take each dash together.
  tidy.press("left")
  wait(5s)
  for seconds in [5, 7, 7, 6, 4] {
    for tab in [tidy, hasty] { tab.key_down("left") }
    wait(1s * seconds)
    for tab in [tidy, hasty] {
      tab.press("space")
      tab.key_up("left")
    }

    expect becomes_true(2s, () => is_running(tidy))
    if seconds == 4 { hasty.press("t") }
    expect becomes_true(2s, () => not is_running(tidy))
  }

  wait(2s)
  expect tidy.texts(css(".winnings li"))[..2] == ["Tea Not this time", "Tiptoe New!"]
  expect hasty.texts(css(".winnings li"))[..2] == ["Tea New!", "Tiptoe Not this time"]
  for tab in [tidy, hasty] {
    tab.reload()
    wait(200ms)
    expect rosettes_by_the_number(tab) == "Rosettes: Tea, Tiptoe"
  }
}

test "Forget everything also clears what can't be read" {
  set_time_limit(10m)
  tab = open_tab("/")
  tab.store_file("crossings/torn", "torn".bytes)
  expect rooms_listed(tab) == [] and tab.is_visible("Part of your scrapbook can't be read.")
  ask_to_forget(tab, "Forget it all")
  wait(200ms)
  expect tab.stored_file("crossings/torn") is none and tab.count(css(".trouble")) == 0
  tab.press("escape")
  expect tab.count(css("dialog")) == 0
}
