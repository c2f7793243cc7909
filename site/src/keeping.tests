import test_tabs { css, open_tab, role, wait }
import ./looking { open_room, pass_time, plain_entry, rosettes_by_the_number, run, save_crossing }

with test_tabs

test "a crossing is kept from the moment of arrival, whatever is done in the kitchen" {
  set_time_limit(10m)
  tab = open_room()
  expect rosettes_by_the_number(tab) == "Rosettes: none"
  run(tab, [5, 7, 7, 6, 4])
  expect rosettes_by_the_number(tab) == "Rosettes: Tea, Tiptoe"

  tab.press("t")
  pass_time(tab, 200ms)
  expect tab.is_visible("1 sock") and tab.has_text(css("nav h2"), "Room 1")
  tab.reload()
  pass_time(tab, 300ms)
  expect tab.address() == "/?room=1" and rosettes_by_the_number(tab) == "Rosettes: Tea, Tiptoe"

  tab.visit("/")
  pass_time(tab, 300ms)
  expect tab.address() == "/?room=2" and rosettes_by_the_number(tab) == "Rosettes: none"
}

test "with no room in the address, the game starts in the lowest that's uncrossed, and stays there" {
  set_time_limit(2m)
  tab = open_tab("/?room=9")
  for room in [0, 1, 2, 4] { save_crossing(tab, room) }
  tab.visit(each("/", "/?room=attic"))
  wait(200ms)
  expect tab.has_text(css("nav h2"), "Room 3")

  save_crossing(tab, 3, entry: Entry { ..plain_entry, has_tea: true })
  wait(200ms)
  expect tab.address() == "/?room=3" and rosettes_by_the_number(tab) == "Rosettes: Tea"
}

test "a crossing that can't be read is left alone, and the page says so" {
  set_time_limit(5m)
  tab = open_room()
  save_crossing(tab, 1)
  tab.store_file("crossings/torn", `{"room":2,"ent`.bytes)
  tab.visit("/")
  pass_time(tab, 300ms)
  expect tab.texts(role(:alert)) == ["Part of your scrapbook can't be read."]

  tab.press("t")
  pass_time(tab, 200ms)
  expect tab.has_text(css("nav h2"), "Room 2") and tab.is_visible("1 sock")
  expect tab.stored_file("crossings/torn") is not none
}

test "a crossing that can't be saved still shows, and the page says so" {
  set_time_limit(10m)
  tab = open_room()
  tab.set_storage_full(true)
  expect tab.count(css(".trouble")) == 0
  run(tab, [5, 7, 7, 6, 4])
  pass_time(tab, 2s)
  expect tab.texts(css(".arrival .trouble")) == ["Your scrapbook can't be saved."]

  tab.click("Try again")
  pass_time(tab, 300ms)
  expect tab.texts(css("footer .trouble")) == ["Your scrapbook can't be saved."]
  expect rosettes_by_the_number(tab) == "Rosettes: Tea, Tiptoe"
}
