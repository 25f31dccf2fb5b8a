// The slate keeps the focus, and goes on hearing its keys.
import random
import test_tabs { BrowserTab, css, open_tab }
import ../playing { is_in_view, slate, tally }
import ../rules/frame { Frame }
import ../rules/symmetry { Symmetry }

with test_tabs

test "the keys go on working after Undo has changed the frame" {
  tab = open_tab("/")
  tab.click("Amulet")
  tab.focus(slate)
  for key in ["ctrl+z", "up", "a"] { tab.press(key) }
  expect tally(tab) == "11 1 4"
}

test "the slate keeps the focus through Redo, but doesn't take it from the Undo button" {
  tab = open_tab("/")
  tab.click("Amulet")
  tab.focus(slate)
  for key in ["ctrl+z", "ctrl+shift+z"] { tab.press(key) }
  expect tab.texts(css("[aria-pressed=true]"))[0] == "Amulet" and tab.is_focused(slate)
  tab.click("Undo")
  expect tally(tab) == "7 0 4" and not tab.is_focused(slate)
}

test "Reshape brings the slate into view, and gives it the focus" {
  tab = open_tab("/")
  (width, height) = each((1280, 720), (390, 700))
  tab.resize(width, height)
  for button in ["Keep", "Corral"] { tab.click(button) }
  tab.press_in("Reshape", "enter")
  expect tab.is_focused(slate)
  expect is_in_view(tab.bounding_box(slate), width, height)
  for key in ["up", "a"] { tab.press(key) }
  expect tally(tab) == "11 1 4"
}

// Whether the keys reach the slate from wherever the focus is.
fn hears_keys(tab: BrowserTab) -> Bool {
  tab.press("escape")
  is_lifted = not tab.is_visible("Bow across")
  tab.press("up")
  is_lifted and tab.is_visible("Bow across")
}

test "the slate hears the keys through Undo and Redo of every kind of change" {
  set_time_limit(120s)
  tab = open_tab("/")
  for button in ["Mute", "Keep"] { tab.click(button) }
  var rng = random.new(each(0..2))
  var changes: List<Text> = ["New knot", "Start over", "Reshape"]
  changes += Frame.all.map(it => Text(it.title)) + Symmetry.all.map(it => Text(it.title))
  rng.shuffle(edit changes)
  for button in changes {
    for key in ["up", "a"] { tab.press_in(slate, key) }
    tab.click(button)
  }

  part = each(slate, Text("Bow across"))
  tab.press_in(slate, "up")
  for (button, key) in [("Undo", "ctrl+z"), ("Redo", "ctrl+shift+z")] {
    while tab.is_enabled(button) {
      tab.press_in(part, key)
      expect hears_keys(tab) and (part != slate or tab.is_focused(slate))
    }
  }
}
