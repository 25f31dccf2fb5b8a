// The page as a whole. Each part has its own tests, and playing.tests has the steps that they
// share.
import test_tabs { css, open_tab }
import ./playing { attributes, bowing, lines_drawn, swipe, tally, winning_strokes }

with test_tabs

test "the page opens on a woven knot of seven lines" {
  tab = open_tab("/")
  expect lines_drawn(tab) == 7 and tally(tab) == "7 0 4"

  // Ochre and white come first, and the five strays are four twins and one other.
  colors = attributes(tab, "#drawing-0 path", "stroke")
  expect colors[..2] == ["#e9a93f", "#f8f4e8"] and Set.of(colors).size == 4
}

test "the page fits a phone, a tablet and a laptop, and the slate holds still during play" {
  tab = open_tab("/")
  tab.resize(each(340, 768, 1100), 800)
  before = tab.bounding_box(bowing)
  for stroke in winning_strokes {
    swipe(tab, stroke)
    expect tab.bounding_box(bowing) == before
  }

  tab.click("Keep")
  expect tally(tab) == "1 3 4" and not tab.overflows_horizontally(css("html, .ledge"))
}

test "random use never breaks the page" {
  set_time_limit(120s)
  tab = open_tab("/")
  tab.run_random_steps(60)
  expect tab.count(css("#drawing-0 path")) >= 2
}
