// An ornament should keep its place among the others, whatever is kept, rubbed out or put back.
import random
import test_tabs { BrowserTab, css, in_row, open_tab }
import ./playing { shelf_of, titles }
import ./rules/samples { kept_ornaments }

with test_tabs

const a: Text = "Amulet, quarter turn"
const b: Text = "Four winds, quarter turn"
const c: Text = "Corral, quarter turn"

fn open_abc() -> BrowserTab {
  tab = open_tab("/")
  for button in ["Corral", "Keep", "Four winds", "Keep", "Amulet", "Keep"] { tab.click(button) }
  tab
}

// These two use the keys, since the toasts may cover a button.
fn rub_out(tab: BrowserTab, title: Str) { tab.press_in(in_row(title, "Rub out"), "enter") }

// The latest offer is number 0.
fn put_back(tab: BrowserTab, offer: Int) {
  toasts = tab.texts(css(".toast"))
  rows = List.filled_by(toasts.size, row => row).filter(row => toasts[row].contains("Put it back"))
  button = css(".toast:nth-of-type({rows[offer] + 1}) button", showing: "Put it back")
  tab.press_in(button, "enter")
}

test "any two of three ornaments go back to their places, in either order" {
  set_time_limit(120s)
  (first, second) = each((a, b), (a, c), (b, a), (b, c), (c, a), (c, b))
  tab = open_abc()
  for title in [first, second] { rub_out(tab, title) }
  for offer in [each(1, 0), 0] { put_back(tab, offer) }
  expect titles(tab) == [a, b, c]
  tab.reload()
  expect titles(tab) == [a, b, c]
}

test "an ornament goes back to its place, though another was kept meanwhile" {
  tab = open_abc()
  rub_out(tab, b)
  for button in ["Roof ring", "Keep"] { tab.press_in(button, "enter") }
  put_back(tab, 0)
  expect titles(tab) == ["Roof ring, quarter turn", a, b, c]
}

test "an ornament that was kept afresh stays where it now is, just once" {
  tab = open_abc()
  tab.press_in(in_row(b, "Reshape"), "enter")
  rub_out(tab, b)
  tab.press_in("Keep", "enter")
  put_back(tab, 0)
  expect titles(tab) == [b, a, c]
}

type Step = keep | reshape | rub_out | put_back

// The model lists every keeping that there has been, newest first, and only ever hides or shows
// one.
data Keeping { number: Int, title: Text, is_shown: Bool = true }

test "in a random session in two tabs, the shelf is in the order that its ornaments were kept" {
  set_time_limit(120s)
  var rng = random.new(each(0..4))
  tabs = [open_tab("/"), open_tab("/")]
  tabs[0].store(:local, "ornaments", shelf_of(kept_ornaments[..2] + kept_ornaments[3..4]))
  var model = List<Keeping>(), offers: List<List<Int>> = [[], []]
  for number, title in titles(tabs[0]) { model.push(Keeping { number, title }) }

  // No two rounds have the same title.
  var unused: List<(Text, Text)> = [
    ("Amulet", "Half turn"), ("Amulet", "Two mirrors"), ("Amulet", "Quarter turn"),
    ("Felt rug", "Two mirrors"),
  ]
  var slates: List<Text> = ["Felt rug, quarter turn", "Felt rug, quarter turn"]
  for _ in 0..30 {
    (which, shown) = (rng.below(2), model.filter(it => it.is_shown))
    tab = tabs[which]
    match Step.all[rng.below(Step.all.size)] {
      :keep => {
        if tab.is_visible("Kept") {
          (frame, symmetry) = unused.pop() else continue
          for button in [frame, symmetry] { tab.press_in(button, "enter") }
          slates[which] = "{frame}, {symmetry.lower_ascii()}"
        }

        tab.press_in("Keep", "enter")
        model.insert(0, Keeping { number: model.size, title: slates[which] })
      }
      :reshape => if not shown.is_empty() {
        slates[which] = shown[rng.below(shown.size)].title
        tab.press_in(in_row(slates[which], "Reshape"), "enter")
      }
      :rub_out => if not shown.is_empty() {
        gone = shown[rng.below(shown.size)]
        rub_out(tab, gone.title)
        offers[which].insert(0, gone.number)
        for edit it in model { it.is_shown = it.is_shown and it != gone }
      }
      :put_back => if not offers[which].is_empty() {
        offer = rng.below(offers[which].size)
        put_back(tab, offer)
        number = offers[which].remove(offer)
        for edit it in model {
          if it.number == number and not shown.any(other => other.title == it.title) {
            it.is_shown = true
          }
        }
      }
    }

    for other in tabs {
      expect titles(other) == model.filter(it => it.is_shown).map(it => it.title)
    }
  }
}
