// An ornament should keep its place among the others, whatever is kept, rubbed out or put back.
import test_tabs { BrowserTab, css, in_row, open_tab }

with test_tabs

const a: Text = "Amulet, quarter turn"
const b: Text = "Four winds, quarter turn"
const c: Text = "Corral, quarter turn"

fn open_abc() -> BrowserTab {
  tab = open_tab("/")
  for button in ["Corral", "Keep", "Four winds", "Keep", "Amulet", "Keep"] { tab.click(button) }
  tab
}

fn titles(tab: BrowserTab) -> List<Text> { tab.texts(css(".shelf h3")) }

// These two use the keys, since the toasts may cover a button.
fn rub_out(tab: BrowserTab, title: Str) { tab.press_in(in_row(title, "Rub out"), "enter") }

// The latest offer is number 0.
fn put_back(tab: BrowserTab, offer: Int) {
  toasts = tab.texts(css(".toast"))
  rows = List.filled_by(toasts.size, row => row).filter(row => toasts[row].contains("Put it back"))
  button = css(".toast:nth-of-type({rows[offer] + 1}) button", showing: "Put it back")
  tab.press_in(button, "enter")
}

test "any two of three ornaments go back to their places, in either order" {
  set_time_limit(120s)
  (first, second) = each((a, b), (a, c), (b, a), (b, c), (c, a), (c, b))
  tab = open_abc()
  for title in [first, second] { rub_out(tab, title) }
  for offer in [each(1, 0), 0] { put_back(tab, offer) }
  expect titles(tab) == [a, b, c]
  tab.reload()
  expect titles(tab) == [a, b, c]
}

test "an ornament goes back to its place, though another was kept meanwhile" {
  tab = open_abc()
  rub_out(tab, b)
  for button in ["Roof ring", "Keep"] { tab.press_in(button, "enter") }
  put_back(tab, 0)
  expect titles(tab) == ["Roof ring, quarter turn", a, b, c]
}

test "an ornament that was kept afresh stays where it now is, just once" {
  tab = open_abc()
  tab.press_in(in_row(b, "Reshape"), "enter")
  rub_out(tab, b)
  tab.press_in("Keep", "enter")
  put_back(tab, 0)
  expect titles(tab) == [b, a, c]
}
