import test_tabs { css, open_tab }
import ../playing { tally }

with test_tabs

const face = css(".face")

test "the keys go on working after Undo has changed the frame" {
  tab = open_tab("/")
  tab.click("Amulet")
  tab.focus(face)
  for key in ["ctrl+z", "up", "a"] { tab.press(key) }
  expect tally(tab) == "11 1 4"
}

test "the slate keeps the focus through Redo, but doesn't take it from the Undo button" {
  tab = open_tab("/")
  tab.click("Amulet")
  tab.focus(face)
  for key in ["ctrl+z", "ctrl+shift+z"] { tab.press(key) }
  expect tab.texts(css("[aria-pressed=true]"))[0] == "Amulet" and tab.is_focused(face)
  tab.click("Undo")
  expect tally(tab) == "7 0 4" and not tab.is_focused(face)
}

test "Reshape brings the slate into view, and gives it the focus" {
  tab = open_tab("/")
  (width, height) = each((1280, 720), (390, 700))
  tab.resize(width, height)
  for button in ["Keep", "Corral"] { tab.click(button) }
  tab.press_in("Reshape", "enter")
  expect tab.is_focused(face)
  box = tab.bounding_box(face)
  expect 0.0 <= box.y and box.y + box.height <= F64(height)
  for key in ["up", "a"] { tab.press(key) }
  expect tally(tab) == "11 1 4"
}
