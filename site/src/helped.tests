// A helped round should never pass for an unhelped one, nor the other way round.
import random
import test_tabs { css, open_tab }
import ./playing {
  ask, captions, obey, paths, quick_win, round_in, slate, speech, swipe, swipe_all, tally,
  the_crossing,
}
import ./rules/samples { first_win, half_played }
import ./views/chalk_drawing { first_shelf_drawing }

with test_tabs

const with_help = "You took three, and I took four? That was Grandmother's doing."
const without_help = "You took three, and I took four? My chalk was damp. Another!"

test "a win by following her is Grandmother's doing, and Reshape brings it back so" {
  tab = open_tab("/")
  for _ in 0..3 {
    _ = ask(tab)
    obey(tab)
  }

  expect tally(tab) == "1 3 4" and speech(tab) == with_help
  for button in ["Keep", "New knot", "Reshape"] { tab.click(button) }
  expect speech(tab) == with_help
  swipe(tab, the_crossing)
  tab.click("Keep")
  expect captions(tab) == [
    "Joined in 3 to her 4, with Grandmother, then reshaped",
    "Joined in 3 to her 4, with Grandmother",
  ]
}

test "asking leaves Redo as it was, and Undo, Redo, Start over and a reload don't clear the help" {
  tab = open_tab("/")
  swipe(tab, the_crossing)
  for button in ["Undo", "Ask Grandmother", "Redo"] { tab.click(button) }
  expect tally(tab) == "11 1 4"
  tab.click("Undo")
  swipe(tab, the_crossing)
  tab.click("Start over")
  tab.reload()
  swipe_all(tab, quick_win)
  expect speech(tab) == with_help
}

test "a tab that's opened just after asking has the helped round" {
  _ = ask(open_tab("/"))
  tab = open_tab("/")
  swipe_all(tab, quick_win)
  expect speech(tab) == with_help
}

test "asking while reshaping is free, until Undo has taken the score back" {
  tab = open_tab("/")
  swipe_all(tab, quick_win + [the_crossing])
  expect tally(tab) == "5 3 4" and ask(tab).ends_with(" 1 stroke to go.")
  obey(tab)
  expect tally(tab) == "1 3 4" and speech(tab) == without_help
  tab.click("Keep")

  for _ in 0..3 { tab.press("ctrl+z") }
  for button in ["Ask Grandmother", "Redo"] { tab.click(button) }
  expect speech(tab) == with_help and captions(tab) == ["Joined in 3 to her 4, then reshaped"]
}

test "help stays with its round, and passes neither to a new knot nor to an ornament kept before" {
  set_time_limit(120s)
  tab = open_tab("/")
  tab.click("Keep")
  shelf = tab.stored(:local, "ornaments")
  for button in ["Ask Grandmother", "New knot"] { tab.click(button) }
  swipe_all(tab, round_in(tab).shortcut)
  expect speech(tab).ends_with("My chalk was damp. Another!")
  while tab.is_enabled("Undo") { tab.press("ctrl+z") }
  swipe_all(tab, quick_win)
  expect speech(tab) == with_help

  expect captions(tab) == ["Not joined yet"] and tab.stored(:local, "ornaments") == shelf
  tab.click("Reshape")
  swipe_all(tab, quick_win)
  expect speech(tab) == without_help
}

test "an ornament and a round from before Grandmother open as they were, unhelped" {
  tab = open_tab("/")
  tab.store(:local, "ornaments", first_win)
  tab.store(:session, "tab-round", half_played)
  tab.reload()
  expect captions(tab) == ["Joined in 3 to her 4"] and tally(tab) == "3 1 4"
  swipe_all(tab, quick_win[1..])
  expect speech(tab) == without_help
  for _ in 0..2 { tab.press("ctrl+z") }
  expect ask(tab).contains(" 2 strokes to go.")

  tab.click("Reshape")
  expect speech(tab) == without_help and paths(tab) == paths(tab, first_shelf_drawing)
}

type Step = ask | obey | bow | undo | redo | start_over | new_knot | challenge | keep | reshape

// The model lists the round that each step of the history belongs to, and has one flag for each
// round.
test "in a random session, a round is helped just if she was asked in it before a score" {
  set_time_limit(120s)
  tab = open_tab("/")
  for button in ["Mute", "Amulet", "Keep"] { tab.click(button) }
  tab.reload()
  var rng = random.new(each(0..4))
  var is_helped: List<Bool> = [false], rounds: List<Int> = [0], now = 0, newest_is_helped = false
  kinds = Step.all[..] + [Step.undo, Step.undo, Step.redo]
  for _ in 0..80 {
    (step, before) = (kinds[rng.below(kinds.size)], round_in(tab))
    button = match step {
      :ask | :obey => "Ask Grandmother"
      :bow => "Bow across"
      :undo => "Undo"
      :redo => "Redo"
      :start_over => "Start over"
      :new_knot => "New knot"
      :challenge => "Challenge her"
      :keep => if tab.is_visible("Kept") { "Kept" } else { "Keep" }
      :reshape => css(".shelf li:first-child button", text: "Reshape")
    }

    tab.press_in(slate, "up")
    if tab.is_disabled(button) { continue }
    tab.click(button)
    if step == :obey { obey(tab) }
    match step {
      :ask | :obey => if before.restored()?.score is none { is_helped[rounds[now]] = true }
      :undo => now -= 1
      :redo => now += 1
      :keep => newest_is_helped = is_helped[rounds[now]]
      else => {}
    }

    is_new_round = step is :new_knot | :challenge | :reshape and round_in(tab) != before
    if is_new_round { is_helped.push(step == :reshape and newest_is_helped) }
    if is_new_round or step is :obey | :bow | :start_over {
      rounds = rounds[..=now] + [if is_new_round { is_helped.size - 1 } else { rounds[now] }]
      now += 1
    }

    expect round_in(tab).is_helped == is_helped[rounds[now]]
    expect tab.is_enabled("Undo") == (now > 0) and tab.is_enabled("Redo") == (now < rounds.size - 1)
  }
}
