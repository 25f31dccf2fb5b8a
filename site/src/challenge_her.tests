// A round on a knot of the player's own.
import test_tabs { BrowserTab, css, open_tab }
import ./playing {
  advice, ask, captions, choice, obey, open_tangle, paths, quick_win, round_in, slate, speech,
  swipe, swipe_all, tally, the_crossing, winning_strokes,
}
import ./rules/knot { Stroke }
import ./rules/samples { down }
import ./views/chalk_drawing { cousin_drawing, first_shelf_drawing }

with test_tabs

// This is the shortest way from the tangle.
const way_home: List<Stroke> = [the_crossing] + quick_win

// Her slate at each step of Show me.
fn her_showing(tab: BrowserTab) -> List<List<Text>> {
  var slates = List<List<Text>>()
  while not tab.is_visible("Thanks") {
    tab.click(if slates.is_empty() { "Show me" } else { "Next" })
    slates.push(paths(tab, cousin_drawing))
  }

  tab.click("Thanks")
  slates
}

test "a challenge leaves the drawing and its export alone, and she starts from that knot" {
  tab = open_tab("/")
  expect tab.is_disabled("Challenge her")
  swipe(tab, the_crossing)
  tangle = paths(tab)
  for button in ["Export SVG", "Challenge her", "Export SVG"] { tab.click(button) }
  expect tally(tab) == "11 0 5" and paths(tab) == tangle
  expect tab.is_disabled("Start over") and tab.is_disabled("Challenge her")
  (before, after) = (tab.downloads()[0], tab.downloads()[1])
  expect before.name == after.name and before.text() == after.text()
  expect speech(tab) == "Done! I did it in five strokes."
  tab.click("Show me")
  expect speech(tab) == "The same knot as yours: 11 lines. Watch closely."
  expect paths(tab, cousin_drawing) == tangle
}

test "a challenge is scored from your knot, and Start over goes back to that" {
  set_time_limit(120s)
  tab = open_tangle()
  tangle = paths(tab)
  tab.click("Challenge her")
  for i, lines in [7, 3, 3, 1] {
    swipe(tab, way_home[i])
    expect tally(tab) == "{lines} {i + 1} 5"
  }

  expect tab.name_of(css("#camels")) == "The calf is nursing"
  for button in ["Keep", "Start over"] { tab.click(button) }
  expect captions(tab) == ["Joined in 4 to her 5"]
  expect tally(tab) == "11 0 5" and paths(tab) == tangle
}

test "a challenge ends her showing, and is one step for Undo and Redo" {
  tab = open_tangle()
  earlier = round_in(tab)
  for button in ["Show me", "Next", "Challenge her"] { tab.click(button) }
  expect tab.is_visible("Show me") and tab.count(css("#cousin-stroke")) == 0
  hers = paths(tab, cousin_drawing)
  tab.click("Undo")
  expect tally(tab) == "11 1 4" and round_in(tab) == earlier
  tab.click("Redo")
  expect tally(tab) == "11 0 5" and paths(tab, cousin_drawing) == hers
  for button in ["Undo", "Start over"] { tab.click(button) }
  expect tally(tab) == "7 0 4"
}

test "a challenge is unhelped, and the round before it stays helped" {
  set_time_limit(120s)
  tab = open_tangle()
  _ = ask(tab)
  expect tab.count(css("#advice, #pointer")) == 2
  tab.click("Challenge her")
  expect tab.count(css("#grandmother *, #pointer, .chosen")) == 0
  swipe_all(tab, way_home)
  tab.click("Keep")
  for _ in 0..5 { tab.press("ctrl+z") }
  swipe_all(tab, way_home)
  tab.click("Keep")
  expect captions(tab) == ["Joined in 5 to her 4, with Grandmother", "Joined in 4 to her 5"]
}

test "a challenge drops the score of a reshaped round, but its ornament and Undo still have it" {
  set_time_limit(120s)
  tab = open_tab("/")
  swipe_all(tab, quick_win)
  tab.click("Keep")
  ornament = paths(tab)
  for i, lines in [5, 9, 7, 11] {
    swipe(tab, (quick_win + [the_crossing])[i])
    expect tally(tab) == "{lines} 3 4"
  }

  tab.click("Challenge her")
  expect tally(tab) == "11 0 5"
  swipe_all(tab, way_home)
  expect tally(tab) == "1 4 5"
  expect captions(tab) == ["Joined in 3 to her 4"] and paths(tab, first_shelf_drawing) == ornament
  for _ in 0..5 { tab.press("ctrl+z") }
  expect tally(tab) == "11 3 4" and speech(tab).starts_with("You took three, and I took four?")
}

test "a challenge outlasts a reload, and comes back in a new tab and from the shelf" {
  set_time_limit(120s)
  tab = open_tangle()
  for button in ["Challenge her", "Keep"] { tab.click(button) }
  expect captions(tab) == ["Not joined yet"]
  hers = her_showing(tab)
  swipe(tab, down(0, -1))
  tab.reload()
  for shown_in in [tab, open_tab("/")] {
    expect tally(shown_in) == "7 1 5" and her_showing(shown_in) == hers
  }

  for button in ["New knot", "Reshape"] { tab.click(button) }
  expect tally(tab) == "11 0 5" and her_showing(tab) == hers and tab.is_disabled("Kept")
}

test "a keyboard player can challenge her and go straight on" {
  tab = open_tab("/")
  tab.focus(slate)
  for key in ["up", "a"] { tab.press(key) }
  while not tab.is_focused("Challenge her") { tab.press("tab") }
  tab.press("enter")
  expect tab.is_focused(slate) and tab.count(css(".chosen")) == 1
  expect choice(tab).contains("row 6, column 7")
  for number in [4, 3, 2, 1] {
    tab.press("g")
    expect advice(tab).contains(" here. {number.with_noun("stroke", "strokes")} to go.")
    tab.press(if advice(tab).contains("across") { "a" } else { "d" })
  }

  expect tally(tab) == "1 4 5"
}

test "she can't be challenged on one line, but can where the camels share a line among strays" {
  tab = open_tab("/")
  swipe_all(tab, winning_strokes)
  expect tally(tab) == "1 3 4" and tab.is_disabled("Challenge her")
  for button in ["Undo", "Challenge her"] { tab.click(button) }
  tab.reload()
  expect tally(tab) == "5 0 2" and tab.has_text(css("#news"), "They share a line")
  swipe(tab, winning_strokes[2])
  expect speech(tab) == "You took one, and I took two? My chalk was damp. Another!"
}

test "she stops showing even when her strokes come out the same as in the round before" {
  set_time_limit(120s)
  tab = open_tab("/")
  for button in ["Mute", "Amulet"] { tab.click(button) }
  _ = ask(tab)
  obey(tab)

  // The junction has to be your own choice to stay chosen.
  for key in ["right", "left"] { tab.press(key) }
  loop {
    before = round_in(tab).cousin_strokes
    for button in ["Show me", "Challenge her"] { tab.click(button) }
    expect tab.is_visible("Show me")
    if round_in(tab).cousin_strokes == before { break }

    // The round needs strokes, and a few short challenges soon repeat one.
    for _ in 0..2 { tab.press("a") }
  }
}
