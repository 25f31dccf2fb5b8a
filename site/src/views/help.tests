import test_tabs { css, open_tab }
import ../playing { slate }

with test_tabs

test "the help opens and closes, and gaps across a mirror are marked as it says" {
  tab = open_tab("/")
  tab.click("How to play")
  expect tab.has_text(css("dialog"), "A gap that cuts across a mirror")
  tab.click("Close")
  expect tab.count(css("dialog, .blocking, .mirrors path")) == 0

  // The amulet's calf is fenced in on all four sides, and the first key chooses the top one.
  for button in ["Amulet", "Two mirrors"] { tab.click(button) }
  marked = tab.count(css(".blocking"))
  expect marked >= 4 and tab.count(css(".mirrors path")) == 2
  for key in ["up", "a"] { tab.press_in(slate, key) }
  expect tab.count(css(".blocking")) == marked - 2
}

test "How to play explains Grandmother, and lists her key" {
  tab = open_tab("/")
  for button in ["How to play", "Keys"] { tab.click(button) }
  expect tab.has_text(css("dialog"), "Ask Grandmother, or press G on the slate.")
  expect tab.has_text(css("dialog details"), "Ask Grandmother")
}

test "How to play explains Challenge her" {
  tab = open_tab("/")
  tab.click("How to play")
  expect tab.has_text(css("dialog"), "Challenge her begins a new round on the knot")
}
