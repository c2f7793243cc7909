import test_tabs { css, open_tab }
import ./looking { look, open_room, pass_time, press_at, sight_at, sight_of }

with test_tabs

test "a browser with no GPU is told so" {
  expect open_tab("/").is_visible("This page needs WebGPU.")
}

test "a dangled foot bares the boards, and strands the blues that didn't hear it" {
  set_time_limit(120s)
  tab = open_room()
  look(tab)
  expect sight_at(tab, 150, 40) == :red and sight_at(tab, 60, 5) != :boards
  expect sight_at(tab, 200, 75) == :red and sight_at(tab, 210, 42) == :blue
  expect sight_at(tab, 200, 100) == :gold

  press_at(tab, 100, 100)
  pass_time(tab, 5s)
  look(tab)
  expect sight_at(tab, 150, 40) == :boards and sight_at(tab, 60, 5) == :boards
  expect sight_at(tab, 210, 42) == :blue and sight_at(tab, 300, 40) == :red
  expect sight_at(tab, 75, 100) != :boards
}

test "a tall window shows the house on end" {
  set_time_limit(120s)
  tab = open_room()
  tab.resize(552, 968)
  look(tab)
  expect sight_of(tab.color_at(css("canvas"), 276.0, 536.0)) == :gold
  expect sight_of(tab.color_at(css("canvas"), 156.0, 636.0)) == :red
}
