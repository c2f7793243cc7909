// Getting a sock back, as the page shows it. rules/sock.tests tries the rule itself.
import test_tabs { BrowserTab, becomes_true, css }
import ./looking {
  advice, hold, is_near, look, open_room, pass_time, point_at, run, sight_at, tally,
}

with test_tabs

fn throw_at(tab: BrowserTab, x: Int, y: Int) {
  point_at(tab, x, y)
  tab.press("t")
}

fn arrival(tab: BrowserTab) -> List<Text> {
  pass_time(tab, 2s)
  tab.texts(css(".arrival .stats div"))[1..3]
}

test "a sock that you dash over goes from the boards, and stays yours through a hug to the kitchen" {
  set_time_limit(40m)
  tab = open_room()
  throw_at(tab, 64, 131)
  hold(tab, "left", 19s)
  look(tab)
  expect tally(tab).socks_and_hugs() == "1 sock, 0 hugs" and is_near(tab, :green, 64, 131)

  run(tab, [1])
  look(tab)
  expect tally(tab).socks_and_hugs() == "2 socks, 0 hugs" and not is_near(tab, :green, 64, 131)

  tab.press("space")
  pass_time(tab, 2s)
  expect tab.is_visible("Got you! The carpet loves you.")
    and tally(tab).socks_and_hugs() == "2 socks, 1 hug"
  expect becomes_true(3s, () => advice(tab).contains("to dangle a foot"))
  expect tally(tab).socks_and_hugs() == "2 socks, 1 hug"

  run(tab, [12, 12, 12, 12])
  expect arrival(tab) == ["Hugs 1", "Socks still on 2"]
}

test "a sock that's out of reach is left lying, and the arrival counts the one that you wear" {
  set_time_limit(40m)
  tab = open_room()
  for y in [137, 143] { throw_at(tab, 64, y) }
  pass_time(tab, 200ms)
  expect tab.is_disabled("Throw a sock")

  run(tab, [20])
  look(tab)
  expect tally(tab).socks_and_hugs() == "1 sock, 0 hugs" and not tab.is_disabled("Throw a sock")
  expect is_near(tab, :green, 64, 145) and not is_near(tab, :green, 64, 131)

  run(tab, [12, 12, 12, 12])
  expect arrival(tab) == ["Hugs 0", "Socks still on 1"]
}

test "a sock that's thrown at your feet is on your foot again after ten seconds, each time" {
  set_time_limit(15m)
  tab = open_room()
  for _ in 0..2 {
    throw_at(tab, 24, 116)
    pass_time(tab, 8.9s)
    look(tab)
    expect tally(tab).socks_and_hugs() == "1 sock, 0 hugs" and sight_at(tab, 29, 113) == :skin
    expect sight_at(tab, 150, 40) == :boards

    pass_time(tab, 900ms)
    look(tab)
    expect tally(tab).socks_and_hugs() == "2 socks, 0 hugs"
      and sight_at(tab, 29, 113) == sight_at(tab, 29, 118)
    expect sight_at(tab, 29, 113) != :skin

    pass_time(tab, 5s)
    look(tab)
    expect sight_at(tab, 150, 40) == :red
  }
}
