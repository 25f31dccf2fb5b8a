import test_tabs { css, open_tab }
import ../playing { ask, obey, swipe, swipe_all, tally, winning_strokes }
import ../rules/samples { across, down }

with test_tabs

test "asking changes nothing on the slate, and following her makes one line" {
  tab = open_tab("/")
  tab.click("Export SVG")
  expect tab.count(css("#grandmother *")) == 0
  words = ask(tab)
  chosen = tab.texts(css("#choice"))
  expect words.contains(" here. 3 strokes to go.") and tab.is_focused(css("#slate"))
  expect tally(tab) == "7 0 4" and tab.is_disabled("Undo")
  tab.click("Export SVG")
  expect tab.downloads()[0].text() == tab.downloads()[1].text()

  tab.press_in(css("#slate"), "down")
  expect ask(tab) == words and tab.texts(css("#choice")) == chosen
  for number in ["3 strokes", "2 strokes", "1 stroke"] {
    expect ask(tab).contains(" here. {number} to go.")
    obey(tab)
  }

  expect tally(tab) == "1 3 4" and tab.is_disabled("Ask Grandmother")
}

test "she leads out of a dead end, and her number still falls after a reload" {
  tab = open_tab("/")
  swipe(tab, down(1, 2))
  expect tally(tab) == "3 1 4"
  expect ask(tab).ends_with(" 2 strokes to go. Don't mind the count.")
  obey(tab)
  expect tab.count(css("#grandmother *")) == 0
  tab.reload()
  expect ask(tab).ends_with(" 1 stroke to go.")
  obey(tab)
  expect tally(tab) == "1 3 4"
}

test "she stays while you aim, and leaves at any change to the slate" {
  tab = open_tab("/")
  tab.click("Keep")
  swipe_all(tab, winning_strokes[..2])
  tab.click("Undo")
  words = ask(tab)
  for key in ["left", "escape"] { tab.press(key) }
  tab.click("Show me")
  expect tab.texts(css("#advice")) == [words]
  tab.click(each("Undo", "Redo", "Start over", "New knot", "Amulet", "Reshape"))
  expect tab.count(css("#grandmother *")) == 0
}

test "her button, her words and the knot are on the screen together, and nothing moves for her" {
  tab = open_tab("/")
  (width, height) = each((390, 800), (1280, 900))
  tab.resize(width, height)

  // Here she has the most to say.
  swipe(tab, down(1, 2))
  fixed = [css("#slate"), css(".toolbar"), css(".grandmother button")]
  before = fixed.map(part => tab.bounding_box(part))
  expect ask(tab).ends_with("count.")
  expect fixed.map(part => tab.bounding_box(part)) == before and before[0].y >= 0.0
  for part in [".grandmother button", "#grandmother svg", "#advice"] {
    box = tab.bounding_box(css(part))
    expect before[0].y + before[0].height <= box.y and box.y + box.height <= F64(height)
    expect 0.0 <= box.x and box.x + box.width <= F64(width)
  }

  obey(tab)
  expect fixed.map(part => tab.bounding_box(part)) == before
}
