// Grandmother's pointing should never carry over into another round.
import test_tabs { BrowserTab, css, open_tab }
import ./playing { ask, obey, round_in, swipe, tally, the_crossing }

with test_tabs

fn open_challenge() -> BrowserTab {
  tab = open_tab("/")
  swipe(tab, the_crossing)
  tab.click("Challenge her")
  tab
}

fn has_no_choice(tab: BrowserTab) -> Bool {
  tab.count(css("#bowing .ring")) == 0 and tab.is_visible("Swipe across a crossing, or tap one.")
}

test "her junction isn't chosen once Redo has brought a challenge back" {
  tab = open_challenge()
  tab.click("Undo")
  _ = ask(tab)
  expect tab.has_text(css("#choice"), "row 1, column 2")
  tab.click("Redo")
  expect tally(tab) == "11 0 5" and has_no_choice(tab)
}

test "her junction isn't chosen once Undo has left a challenge" {
  tab = open_challenge()
  _ = ask(tab)
  tab.click("Undo")
  expect tally(tab) == "11 1 4" and has_no_choice(tab)
}

test "her junction isn't chosen after Reshape" {
  tab = open_tab("/")
  for button in ["Keep", "Ask Grandmother", "Reshape"] { tab.click(button) }
  expect has_no_choice(tab)
}

test "a junction that you tapped stays chosen in another round" {
  tab = open_challenge()
  tab.point_at(css("#bowing"), 300.0, 260.0)
  tab.pointer_down()
  tab.pointer_up()
  tab.click("Undo")
  expect tab.count(css(".chosen")) == 1 and tab.has_text(css("#choice"), "row 6, column 7")
}

type Meanwhile = nothing | obey | choose_another | wander_and_return | obey_and_choose_again

test "however another round comes, the choice stays just if it was yours and not hers" {
  set_time_limit(120s)
  way = each("Undo", "Redo", "New knot", "Half turn", "Challenge her", "Reshape")
  meanwhile = each(Meanwhile.all)
  obeys = meanwhile is :obey | :obey_and_choose_again

  // A stroke leaves nothing to redo.
  if obeys and way == "Redo" { return }
  tab = open_tab("/")
  for button in ["Mute", "Keep"] { tab.click(button) }
  for key in ["up", "a"] { tab.press_in(css("#slate"), key) }
  tab.click("Challenge her")
  if way == "Redo" { tab.click("Undo") } else { tab.press("d") }

  _ = ask(tab)
  if obeys { obey(tab) }
  hers = tab.texts(css("#choice"))
  if meanwhile is not :nothing | :obey {
    tab.press_in(css("#slate"), "right")
    expect tab.texts(css("#choice")) != hers
    if meanwhile != :choose_another { tab.press("left") }
  }

  // Undo first takes back this round's own strokes.
  left = round_in(tab).cousin_strokes
  while round_in(tab).cousin_strokes == left {
    expect tab.is_visible("Bow across")
    tab.click(way)
  }

  is_yours = meanwhile is :choose_another | :obey_and_choose_again
  expect if is_yours { tab.count(css(".chosen")) == 1 } else { has_no_choice(tab) }
}
