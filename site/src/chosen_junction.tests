// Which junction stays chosen. Grandmother's should never carry over into another round.
import test_tabs { BrowserTab, css, open_tab }
import ./playing {
  advice, ask, choice, obey, open_tangle, round_in, slate, tally, tap, the_crossing,
}
import ./rules/lattice { Point }

with test_tabs

fn has_no_choice(tab: BrowserTab) -> Bool {
  tab.count(css("#bowing .ring")) == 0 and tab.is_visible("Swipe across a crossing, or tap one.")
}

test "her junction isn't chosen once Redo has brought a challenge back" {
  tab = open_tangle()
  tab.click("Challenge her")
  tab.click("Undo")
  _ = ask(tab)
  expect choice(tab).contains("row 1, column 2")
  tab.click("Redo")
  expect tally(tab) == "11 0 5" and has_no_choice(tab)
}

test "her junction isn't chosen once Undo has left a challenge" {
  tab = open_tangle()
  tab.click("Challenge her")
  _ = ask(tab)
  tab.click("Undo")
  expect tally(tab) == "11 1 4" and has_no_choice(tab)
}

test "her junction isn't chosen after Reshape" {
  tab = open_tab("/")
  for button in ["Keep", "Ask Grandmother", "Reshape"] { tab.click(button) }
  expect has_no_choice(tab)
}

test "a junction that you tapped stays chosen in another round" {
  tab = open_tangle()
  tab.click("Challenge her")
  tap(tab, the_crossing.at)
  tab.click("Undo")
  expect tab.count(css(".chosen")) == 1 and choice(tab).contains("row 6, column 7")
}

test "Escape drops her junction but not her words, and your next choice outlasts a new knot" {
  tab = open_tab("/")
  _ = ask(tab)
  expect choice(tab).ends_with("row 1, column 2")
  tab.press("escape")
  expect advice(tab) == "Bow across here. 3 strokes to go."
  expect choice(tab) == "" and tab.is_visible("Swipe across a crossing, or tap one.")
  tab.press("up")
  tab.click("New knot")
  expect advice(tab) == "" and choice(tab).ends_with("row 6, column 7")
}

test "her junction stays chosen through Start over, since that's the same round" {
  tab = open_tangle()
  for button in ["Ask Grandmother", "Start over"] { tab.click(button) }
  expect tally(tab) == "7 0 4" and advice(tab) == "" and choice(tab).ends_with("row 1, column 2")
  tab.click("New knot")
  expect has_no_choice(tab)
}

test "a tap on the bare slate leaves no junction chosen" {
  tab = open_tab("/")
  tap(tab, the_crossing.at)
  expect choice(tab) == "Crossing in row 6, column 7"
  tap(tab, Point { x: -7, y: -7 })
  expect has_no_choice(tab)
}

type Meanwhile = nothing | obey | choose_another | wander_and_return | obey_and_choose_again

test "however another round comes, the choice stays just if it was yours and not hers" {
  set_time_limit(120s)
  way = each("Undo", "Redo", "New knot", "Half turn", "Challenge her", "Reshape")
  meanwhile = each(Meanwhile.all)
  obeys = meanwhile is :obey | :obey_and_choose_again

  // A stroke leaves nothing to redo.
  if obeys and way == "Redo" { return }
  tab = open_tab("/")
  for button in ["Mute", "Keep"] { tab.click(button) }
  for key in ["up", "a"] { tab.press_in(slate, key) }
  tab.click("Challenge her")
  if way == "Redo" { tab.click("Undo") } else { tab.press("d") }

  _ = ask(tab)
  if obeys { obey(tab) }
  hers = choice(tab)
  if meanwhile is not :nothing | :obey {
    tab.press_in(slate, "right")
    expect choice(tab) != hers
    if meanwhile != :choose_another { tab.press("left") }
  }

  // Undo first takes back this round's own strokes.
  left = round_in(tab).cousin_strokes
  while round_in(tab).cousin_strokes == left {
    expect tab.is_visible("Bow across")
    tab.click(way)
  }

  is_yours = meanwhile is :choose_another | :obey_and_choose_again
  expect if is_yours { tab.count(css(".chosen")) == 1 } else { has_no_choice(tab) }
}
