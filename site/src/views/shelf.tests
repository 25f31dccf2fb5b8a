import test_tabs { css, in_row, open_tab }
import ../playing { paths, swipe, swipe_all, tally, winning_strokes }

with test_tabs

const rug = "Felt rug, quarter turn"
const amulet = "Amulet, quarter turn"

test "an ornament is kept once, outlasts a reload, and can be exported or reshaped" {
  tab = open_tab("/")
  expect tab.has_text(css(".shelf"), "None yet.")
  swipe_all(tab, winning_strokes)
  finished = paths(tab)
  tab.double_click("Keep")
  expect tab.is_disabled("Kept")
  tab.click("Amulet")
  tab.click("Keep")
  tab.reload()
  expect tab.texts(css(".shelf h3")) == [amulet, rug]
  expect tab.texts(css(".shelf p")) == ["Not joined yet", "Joined in 3 to her 4"]

  tab.click(in_row(rug, "Export this ornament"))
  expect tab.downloads()[0].text().contains(finished[0])
  tab.click(in_row(rug, "Reshape"))
  expect paths(tab) == finished and tally(tab) == "1 3 4"
  swipe(tab, winning_strokes[0])
  tab.click("Keep")
  expect tab.texts(css(".shelf p"))[0] == "Joined in 3 to her 4, then reshaped"
  expect paths(tab, first_shelf_drawing + 2) == finished
}

test "a double click rubs out just one ornament, which can be put back in its place" {
  tab = open_tab("/")
  for button in ["Keep", "Amulet", "Keep", "Half turn", "Keep"] { tab.click(button) }
  kept = tab.texts(css(".shelf h3"))
  tab.resize(390, 800)
  tab.double_click(in_row(amulet, "Rub out"))
  expect tab.texts(css(".shelf h3")) == ["Amulet, half turn", rug]
  tab.click("Put it back")
  expect tab.texts(css(".shelf h3")) == kept
}

test "two tabs add to one shelf, and each keeps its own slate" {
  (first, second) = (open_tab("/"), open_tab("/"))
  second.click("Amulet")
  first.click("Keep")
  second.click("Keep")
  expect first.texts(css(".shelf h3")) == [amulet, rug] and tally(first) == "7 0 4"
}

test "with the storage full, play goes on and Keep can be tried again" {
  tab = open_tab("/")
  tab.set_storage_full(true)
  tab.click("Amulet")
  tab.click("Keep")
  expect tally(tab) == "3 0 3" and tab.count(css(".toast[data-kind=success]")) == 0
  tab.set_storage_full(false)
  tab.click("Keep")
  tab.reload()
  expect tab.texts(css(".shelf h3")) == [amulet]
}
