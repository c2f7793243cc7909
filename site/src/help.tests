// layout.tests tries how the help fits the window, and scrolls.
import test_tabs { css, open_tab }

with test_tabs

test "the help opens and closes" {
  tab = open_tab("/")
  tab.press("?")
  expect tab.is_visible("Dash for the next perch")
  for rule in [
    "eight seconds",
    "Tea:",
    "Tiptoe:",
    "Marbles:",
    "scrapbook",
    "practice",
    "stands still",
    "Walk or run up to a flat sock to get it back.",
    "You then run on by yourself",
  ] {
    expect tab.has_text(css("dialog"), rule)
  }

  tab.click("Back to the carpet")
  expect not tab.is_visible("Dash for the next perch")
}
