import random
import test_tabs { BrowserTab, css, open_blank_tab, open_tab }
import ../playing { bowing, is_in_view, slate, tally }
import ../rules/frame { Frame }
import ../rules/symmetry { Symmetry }

with test_tabs

test "the keys go on working after Undo has changed the frame" {
  tab = open_tab("/")
  tab.click("Amulet")
  tab.focus(slate)
  for key in ["ctrl+z", "up", "a"] { tab.press(key) }
  expect tally(tab) == "11 1 4"
}

test "the slate keeps the focus through Redo, but doesn't take it from the Undo button" {
  tab = open_tab("/")
  tab.click("Amulet")
  tab.focus(slate)
  for key in ["ctrl+z", "ctrl+shift+z"] { tab.press(key) }
  expect tab.texts(css("[aria-pressed=true]"))[0] == "Amulet" and tab.is_focused(slate)
  tab.click("Undo")
  expect tally(tab) == "7 0 4" and not tab.is_focused(slate)
}

test "Reshape brings the slate into view, and gives it the focus" {
  tab = open_tab("/")
  (width, height) = each((1280, 720), (390, 700))
  tab.resize(width, height)
  for button in ["Keep", "Corral"] { tab.click(button) }
  tab.press_in("Reshape", "enter")
  expect tab.is_focused(slate)
  expect is_in_view(tab.bounding_box(slate), width, height)
  for key in ["up", "a"] { tab.press(key) }
  expect tally(tab) == "11 1 4"
}

// Whether the keys reach the slate from wherever the focus is.
fn hears_keys(tab: BrowserTab) -> Bool {
  tab.press("escape")
  is_lifted = not tab.is_visible("Bow across")
  tab.press("up")
  is_lifted and tab.is_visible("Bow across")
}

test "the slate hears the keys through Undo and Redo of every kind of change" {
  set_time_limit(120s)
  tab = open_tab("/")
  for button in ["Mute", "Keep"] { tab.click(button) }
  var rng = random.new(each(0..2))
  var changes: List<Text> = ["New knot", "Start over", "Reshape"]
  changes += Frame.all.map(it => Text(it.title)) + Symmetry.all.map(it => Text(it.title))
  rng.shuffle(edit changes)
  for button in changes {
    for key in ["up", "a"] { tab.press_in(slate, key) }
    tab.click(button)
  }

  part = each(slate, Text("Bow across"))
  tab.press_in(slate, "up")
  for (button, key) in [("Undo", "ctrl+z"), ("Redo", "ctrl+shift+z")] {
    while tab.is_enabled(button) {
      tab.press_in(part, key)
      expect hears_keys(tab) and (part != slate or tab.is_focused(slate))
    }
  }
}

// Taps the crossing, and scrolls the slate to the window's top.
fn choose_and_scroll(tab: BrowserTab) {
  tab.finger_down(bowing, 300.0, 260.0)
  tab.finger_up()
  tab.scroll_by(slate, 0.0, tab.bounding_box(slate).y.floor())
}

// The browser scrolls by whole pixels, and the slate's top may be between two.
fn is_all_in_view(tab: BrowserTab, width: Int, height: Int) -> Bool {
  boxes = [slate, "Bow across", "Bow down"].map(part => tab.bounding_box(part))
  boxes.all(box => is_in_view(box, width, height, cut_off_above: 0.49))
    and not tab.overflows_horizontally(css("html, .ledge"))
}

test "the slate and its Bow buttons fit a phone that's held sideways" {
  set_time_limit(120s)
  (width, height) = each((800, 360), (844, 390), (667, 375), (568, 320), (1024, 600))
  tab = open_blank_tab()
  tab.add_touch_screen()
  tab.resize(width, height)
  tab.visit("/")
  choose_and_scroll(tab)
  expect is_all_in_view(tab, width, height)
  expect tab.bounding_box(slate).height >= F64(height) * 2.0 / 3.0
  tab.click("Bow across")
  expect tally(tab) == "11 1 4"
  tab.scroll_by(slate, 0.0, 200.0)
  tab.click("Ask Grandmother")
  expect is_all_in_view(tab, width, height)
}

// The widths are on each side of every change of layout.
test "in any window at least 320 high, the slate and its Bow buttons can be in view at once" {
  set_time_limit(120s)
  tab = open_blank_tab()
  if each(false, true) { tab.add_touch_screen() }
  tab.visit("/")
  tab.press_in(slate, "up")
  for width in [280, 480, 704, 705, 1088, 1089, 2000] {
    for height in [320, 440, 560, 680] {
      tab.resize(width, height)
      (face, button) = (tab.bounding_box(slate), tab.bounding_box("Bow down"))
      expect button.y + button.height - face.y <= F64(height)
      expect face.height >= F64(min(width, height)) / 2.0
      expect not tab.overflows_horizontally(css("html, .ledge"))
    }
  }
}

test "the slate keeps its size on an upright phone and a laptop" {
  tab = open_tab("/")
  (width, height, size) = each((390, 800, 362.0), (1280, 900, 574.0))
  tab.resize(width, height)
  expect tab.bounding_box(slate).width.round() == size
}
