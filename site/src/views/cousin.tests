import test_tabs { BrowserTab, css, open_tab }
import ../playing {
  captions, junction_of, lines_drawn, paths, progress, speech, swipe, swipe_all, tally,
  the_crossing, winning_strokes,
}
import ../rules/knot { Direction, Stroke }
import ../rules/samples { across, down, first_win }
import ./chalk_drawing { first_shelf_drawing }

with test_tabs

// Reads her stroke from the solid ring on her slate, and from the words under it.
fn stroke_shown(tab: BrowserTab) -> Stroke {
  transform = tab.attribute(css("#cousin-stroke .ring:not(.twin)"), "transform") else ""
  direction = if progress(tab).contains("across") { Direction.across } else { :down }
  Stroke { at: junction_of(transform), direction }
}

test "copying the strokes that she shows gives her knot and her score" {
  tab = open_tab("/")
  expect speech(tab) == "Done! I did it in four strokes." and lines_drawn(tab, cousin_drawing) == 1
  tab.click("Show me")
  expect paths(tab, cousin_drawing) == paths(tab)
  var said = List<Text>()
  for lines in [3, 3, 5, 1] {
    tab.click("Next")
    said.push(speech(tab))
    expect lines_drawn(tab, cousin_drawing) == lines
    swipe(tab, stroke_shown(tab))
    expect paths(tab) == paths(tab, cousin_drawing)
  }

  expect said == [
    "There. Down to 3 lines.",
    "That makes 3 lines. Trust me.",
    "That makes 5 lines. Trust me.",
    "One line, in four strokes. I told you.",
  ]
  expect tally(tab) == "1 4 4"
  expect speech(tab) == "So, four each. I was first, though. Grandmother can do it in three."
}

test "she admits a loss, and crows over a win" {
  tab = open_tab("/")
  swipe_all(tab, winning_strokes)
  expect speech(tab).starts_with("You took three, and I took four?")
  tab.click("Start over")
  swipe_all(tab, [down(6, 3), down(6, 3)] + winning_strokes[..2])
  expect speech(tab) == "I was done after four strokes. No hurry."
  swipe(tab, winning_strokes[2])
  expect speech(tab).starts_with("Pretty! But you took five, and I took four.")
}

test "a new knot ends her showing, even if she needs fewer strokes for it" {
  tab = open_tab("/")
  for button in ["Show me", "Back", "Show me", "Next", "Next", "Next", "Next"] { tab.click(button) }
  expect tab.is_visible("Thanks") and tally(tab) == "7 0 4"
  tab.click("Back")
  expect progress(tab) == "3 of 4, down"
  tab.click("Next")
  tab.click("Amulet")
  expect speech(tab) == "Done! I did it in three strokes."
  expect lines_drawn(tab, cousin_drawing, :amulet) == 1
}

test "she goes on showing while her strokes are the same, until she's challenged" {
  tab = open_tab("/")
  for button in ["Keep", "Show me", "Next"] { tab.click(button) }
  expect progress(tab) == "1 of 4, down"
  swipe(tab, the_crossing)
  tab.click("Reshape")
  expect tally(tab) == "7 0 4" and progress(tab) == "1 of 4, down"
  tab.click("Undo")
  expect tally(tab) == "11 1 4" and progress(tab) == "1 of 4, down"
  tab.click("Challenge her")
  expect tally(tab) == "11 0 5" and progress(tab) == "" and tab.is_visible("Show me")
}

test "Undo and Redo end her showing when they bring other strokes, and don't take it up again" {
  tab = open_tab("/")
  tab.click("Amulet")
  for way in ["Undo", "Redo"] {
    for button in ["Show me", "Next", way] { tab.click(button) }
    expect progress(tab) == "" and tab.is_visible("Show me")
  }
}

test "she breaks off her showing to give her verdict" {
  tab = open_tab("/")
  for button in ["Show me", "Next"] { tab.click(button) }
  swipe_all(tab, winning_strokes)
  expect progress(tab) == "" and speech(tab).starts_with("You took three, and I took four?")
}

test "an old ornament keeps its drawing, its caption and the order of her strokes" {
  tab = open_tab("/")
  tab.store(:local, "ornaments", first_win)
  expect captions(tab) == ["Joined in 3 to her 4"]

  // This also shows that the first knot is still the same one.
  swipe_all(tab, winning_strokes)
  expect paths(tab, first_shelf_drawing) == paths(tab)

  for button in ["Reshape", "Show me"] { tab.click(button) }
  for stroke in [down(6, 3), down(1, 2), down(5, 6), across(1, 4)] {
    tab.click("Next")
    expect stroke_shown(tab) == stroke
  }
}
