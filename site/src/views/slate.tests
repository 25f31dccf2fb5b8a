// What the slate draws, and how it fits the window.
import test_tabs { BrowserTab, css, open_blank_tab, open_tab }
import ../drawing/reading { count_woven_lines, read_strands }
import ../playing {
  attributes, bowing, is_in_view, lines_drawn, paths, slate, swipe, swipe_all, tally,
  winning_strokes,
}

with test_tabs

test "a gap's dash lies the way that the bow went, and bowing along it closes the gap" {
  tab = open_tab("/")
  dash = css(".gap[d^='M300.0,260.0']")
  tab.press_in(slate, "up")
  tab.click("Bow across")
  expect tab.attribute(dash, "d") == "M300.0,260.0m-6 0h12"
  tab.click("Bow down")
  expect tab.attribute(dash, "d") == "M300.0,260.0m0-6v12"
  tab.click("Bow down")
  expect tab.count(dash) == 0 and tally(tab) == "7 3 4"
}

test "the drawing and the tally follow each swipe" {
  tab = open_tab("/")
  for i, lines in [9, 5, 1] {
    swipe(tab, winning_strokes[i])
    expect lines_drawn(tab) == lines and tally(tab) == "{lines} {i + 1} 4"
  }
}

test "chalk puffs at every twin, and both colors race round the whole of a finished line" {
  tab = open_tab("/")
  swipe_all(tab, winning_strokes[..2])
  expect tab.count(css(".puff")) == 4 and tab.count(css(".race")) == 0
  swipe(tab, winning_strokes[2])
  for color in ["ochre", "white"] {
    course = attributes(tab, ".race .{color} path", "d").join("")
    expect count_woven_lines(course, :rug) == 1
    expect read_strands(course).size == read_strands(paths(tab)[0]).size
  }
}

// Taps the crossing, and scrolls the slate to the window's top.
fn choose_and_scroll(tab: BrowserTab) {
  tab.finger_down(bowing, 300.0, 260.0)
  tab.finger_up()
  tab.scroll_by(slate, 0.0, tab.bounding_box(slate).y.floor())
}

// The browser scrolls by whole pixels, and the slate's top may be between two.
fn is_all_in_view(tab: BrowserTab, width: Int, height: Int) -> Bool {
  boxes = [slate, "Bow across", "Bow down"].map(part => tab.bounding_box(part))
  boxes.all(box => is_in_view(box, width, height, cut_off_above: 0.49))
    and not tab.overflows_horizontally(css("html, .ledge"))
}

test "the slate and its Bow buttons fit a phone that's held sideways" {
  set_time_limit(120s)
  (width, height) = each((800, 360), (844, 390), (667, 375), (568, 320), (1024, 600))
  tab = open_blank_tab()
  tab.add_touch_screen()
  tab.resize(width, height)
  tab.visit("/")
  choose_and_scroll(tab)
  expect is_all_in_view(tab, width, height)
  expect tab.bounding_box(slate).height >= F64(height) * 2.0 / 3.0
  tab.click("Bow across")
  expect tally(tab) == "11 1 4"
  tab.scroll_by(slate, 0.0, 200.0)
  tab.click("Ask Grandmother")
  expect is_all_in_view(tab, width, height)
}

// The widths are on each side of every change of layout.
test "in any window at least 320 high, the slate and its Bow buttons can be in view at once" {
  set_time_limit(120s)
  tab = open_blank_tab()
  if each(false, true) { tab.add_touch_screen() }
  tab.visit("/")
  tab.press_in(slate, "up")
  for width in [280, 480, 704, 705, 1088, 1089, 2000] {
    for height in [320, 440, 560, 680] {
      tab.resize(width, height)
      (face, button) = (tab.bounding_box(slate), tab.bounding_box("Bow down"))
      expect button.y + button.height - face.y <= F64(height)
      expect face.height >= F64(min(width, height)) / 2.0
      expect not tab.overflows_horizontally(css("html, .ledge"))
    }
  }
}

test "the slate keeps its size on an upright phone and a laptop" {
  tab = open_tab("/")
  (width, height, size) = each((390, 800, 362.0), (1280, 900, 574.0))
  tab.resize(width, height)
  expect tab.bounding_box(slate).width.round() == size
}
