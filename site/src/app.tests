// The page as a whole. Each part has its own tests, and playing.tests has the steps that they
// share.
import test_tabs { css, open_tab }
import ./playing {
  attributes, bowing, captions, lines_drawn, speech, swipe, tally, tap, winning_strokes,
}
import ./rules/lattice { Point }

with test_tabs

test "the page opens on a woven knot of seven lines" {
  tab = open_tab("/")
  expect lines_drawn(tab) == 7 and tally(tab) == "7 0 4"

  // Ochre and white come first, and the five strays are four twins and one other.
  colors = attributes(tab, "#drawing-0 path", "stroke")
  expect colors[..2] == ["#e9a93f", "#f8f4e8"] and Set.of(colors).size == 4
}

test "the README's example goes as it says" {
  tab = open_tab("/")
  expect tally(tab) == "7 0 4" and speech(tab) == "Done! I did it in four strokes."
  tap(tab, Point { x: -7, y: -7 })
  for key in ["up", "right", "down", "a"] { tab.press(key) }
  expect tally(tab) == "9 1 4"
  for key in ["down", "right", "a"] { tab.press(key) }
  expect tally(tab) == "5 2 4"
  for key in ["down", "down", "down", "d"] { tab.press(key) }
  expect tally(tab) == "1 3 4"
  expect speech(tab) == "You took three, and I took four? My chalk was damp. Another!"
  tab.click("Keep")
  expect captions(tab) == ["Joined in 3 to her 4"]
  tab.click("Export SVG")
  expect tab.downloads().map(file => file.name) == ["camel-knot-rug-quarter-turn.svg"]
}

test "the page fits a phone, a tablet and a laptop, and the slate holds still during play" {
  tab = open_tab("/")
  tab.resize(each(340, 768, 1100), 800)
  before = tab.bounding_box(bowing)
  for stroke in winning_strokes {
    swipe(tab, stroke)
    expect tab.bounding_box(bowing) == before
  }

  tab.click("Keep")
  expect tally(tab) == "1 3 4" and not tab.overflows_horizontally(css("html, .ledge"))
}

test "random use never breaks the page" {
  set_time_limit(120s)
  tab = open_tab("/")
  tab.run_random_steps(60)
  expect tab.count(css("#drawing-0 path")) >= 2
}
