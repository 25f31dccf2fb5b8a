// Asking Grandmother, and how her help is remembered.
import random
import test_tabs { BrowserTab, css, open_tab }
import ../playing {
  advice, ask, attributes, captions, choice, is_in_view, junction_of, obey, paths, quick_win,
  round_in, slate, speech, swipe, swipe_all, tally, the_crossing, winning_strokes,
}
import ../rules/knot { Stroke }
import ../rules/symmetry { Symmetry }
import ../rules/samples { down, first_win, half_played }
import ./chalk_drawing { first_shelf_drawing }

with test_tabs

test "asking changes nothing on the slate, and following her makes one line" {
  tab = open_tab("/")
  tab.click("Export SVG")
  expect tab.count(css("#grandmother *")) == 0
  words = ask(tab)
  chosen = choice(tab)
  expect words.contains(" here. 3 strokes to go.") and tab.is_focused(slate)
  expect tally(tab) == "7 0 4" and tab.is_disabled("Undo")
  tab.click("Export SVG")
  expect tab.downloads()[0].text() == tab.downloads()[1].text()

  tab.press_in(slate, "down")
  expect ask(tab) == words and choice(tab) == chosen
  for number in ["3 strokes", "2 strokes", "1 stroke"] {
    expect ask(tab).contains(" here. {number} to go.")
    obey(tab)
  }

  expect tally(tab) == "1 3 4" and tab.is_disabled("Ask Grandmother")
}

test "she leads out of a dead end, and her number still falls after a reload" {
  tab = open_tab("/")
  swipe(tab, down(1, 2))
  expect tally(tab) == "3 1 4"
  expect ask(tab).ends_with(" 2 strokes to go. Don't mind the count.")
  obey(tab)
  expect tab.count(css("#grandmother *")) == 0
  tab.reload()
  expect ask(tab).ends_with(" 1 stroke to go.")
  obey(tab)
  expect tally(tab) == "1 3 4"
}

test "she stays while you aim, and leaves at any change to the slate" {
  set_time_limit(120s)
  tab = open_tab("/")
  tab.click("Keep")
  swipe_all(tab, winning_strokes[..2])
  tab.click("Undo")
  words = ask(tab)
  for key in ["left", "escape"] { tab.press(key) }
  tab.click("Show me")
  expect advice(tab) == words and tab.count(css("#pointer")) == 1
  tab.click(each("Undo", "Redo", "Start over", "New knot", "Amulet", "Reshape"))
  expect tab.count(css("#grandmother *, #pointer")) == 0
}

test "her button, her words and the knot are on the screen together, and nothing moves for her" {
  set_time_limit(120s)
  tab = open_tab("/")
  (width, height) = each((390, 800), (1280, 900))
  tab.resize(width, height)

  // Here she has the most to say.
  swipe(tab, down(1, 2))
  fixed = [slate, css(".toolbar"), css(".grandmother button")]
  before = fixed.map(part => tab.bounding_box(part))
  expect ask(tab).ends_with("count.")
  expect fixed.map(part => tab.bounding_box(part)) == before and before[0].y >= 0.0
  for part in [".grandmother button", "#grandmother svg", "#advice"] {
    box = tab.bounding_box(css(part))
    expect before[0].y + before[0].height <= box.y and is_in_view(box, width, height)
  }

  obey(tab)
  expect fixed.map(part => tab.bounding_box(part)) == before
}

// Reads a stroke from each of her arrows.
fn strokes_pointed_out(tab: BrowserTab) -> List<Stroke> {
  attributes(tab, "#pointer .arrow", "transform").map(transform => Stroke {
    at: junction_of(transform),
    direction: if transform.contains("rotate(0)") { :across } else { :down },
  })
}

test "her rings, her words and the chosen junction agree, and each twin's arrow makes her stroke" {
  set_time_limit(120s)
  tab = open_tab("/")
  symmetry = each(Symmetry.all)
  tab.click(symmetry.title)
  while tab.is_enabled("Ask Grandmother") {
    words = ask(tab)
    arrows = strokes_pointed_out(tab)
    at = arrows[0].at
    expect words.starts_with("Bow {arrows[0].direction.name} here.")
    expect arrows.map(arrow => arrow.at) == symmetry.twins(at)
    expect tab.count(css("#pointer .twin")) == arrows.size - 1
    expect tab.attribute(css("#pointer .ring:not(.twin)"), "transform")
      == "translate({300 + 40 * at.x} {300 + 40 * at.y})"

    place = "row {at.y + 7}, column {at.x + 7}"
    expect tab.has_text(css("#grandmother[role=status]"), "{place}.")
    expect choice(tab).ends_with(place)

    obey(tab)
    obeyed = paths(tab)
    for arrow in arrows {
      tab.click("Undo")
      swipe(tab, arrow)
      expect paths(tab) == obeyed
    }
  }
}

test "she and the cousin can point at once, each with a mask of her own" {
  tab = open_tab("/")
  for button in ["Show me", "Next", "Ask Grandmother"] { tab.click(button) }
  for marks in ["#pointer", "#cousin-stroke"] {
    link = tab.attribute(css("{marks} .shade"), "mask") else panic("it has a mask")
    id = link.replace("url(", "").replace(")", "")
    expect tab.count(css(id)) == 1 and tab.count(css("{marks} {id}")) == 1
  }
}

test "she can be followed by G, A and D alone, and G does nothing once there's one line" {
  tab = open_tab("/")
  swipe(tab, the_crossing)
  expect tally(tab) == "11 1 4"
  tab.focus(slate)
  for number in [4, 3, 2, 1] {
    tab.press("g")
    expect advice(tab).contains(" here. {number} stroke")
    tab.press(if advice(tab).contains("across") { "a" } else { "d" })
  }

  tab.press("g")
  expect tally(tab) == "1 5 4" and tab.count(css("#grandmother *, #pointer")) == 0
  expect speech(tab).starts_with("Pretty! But you took five, and I took four.")
  tab.click("Keep")
  expect captions(tab) == ["Joined in 5 to her 4, with Grandmother"]
}

// Help is remembered. A helped round never passes for an unhelped one, nor the other way round.

const with_help = "You took three, and I took four? That was Grandmother's doing."
const without_help = "You took three, and I took four? My chalk was damp. Another!"

test "a win by following her is Grandmother's doing, and Reshape brings it back so" {
  tab = open_tab("/")
  for _ in 0..3 {
    _ = ask(tab)
    obey(tab)
  }

  expect tally(tab) == "1 3 4" and speech(tab) == with_help
  for button in ["Keep", "New knot", "Reshape"] { tab.click(button) }
  expect speech(tab) == with_help
  swipe(tab, the_crossing)
  tab.click("Keep")
  expect captions(tab) == [
    "Joined in 3 to her 4, with Grandmother, then reshaped",
    "Joined in 3 to her 4, with Grandmother",
  ]
}

test "asking leaves Redo as it was, and Undo, Redo, Start over and a reload don't clear the help" {
  tab = open_tab("/")
  swipe(tab, the_crossing)
  for button in ["Undo", "Ask Grandmother", "Redo"] { tab.click(button) }
  expect tally(tab) == "11 1 4"
  tab.click("Undo")
  swipe(tab, the_crossing)
  tab.click("Start over")
  tab.reload()
  swipe_all(tab, quick_win)
  expect speech(tab) == with_help
}

test "a tab that's opened just after asking has the helped round" {
  _ = ask(open_tab("/"))
  tab = open_tab("/")
  swipe_all(tab, quick_win)
  expect speech(tab) == with_help
}

test "asking while reshaping is free, until Undo has taken the score back" {
  tab = open_tab("/")
  swipe_all(tab, quick_win + [the_crossing])
  expect tally(tab) == "5 3 4" and ask(tab).ends_with(" 1 stroke to go.")
  obey(tab)
  expect tally(tab) == "1 3 4" and speech(tab) == without_help
  tab.click("Keep")

  for _ in 0..3 { tab.press("ctrl+z") }
  for button in ["Ask Grandmother", "Redo"] { tab.click(button) }
  expect speech(tab) == with_help and captions(tab) == ["Joined in 3 to her 4, then reshaped"]
}

test "help stays with its round, and passes neither to a new knot nor to an ornament kept before" {
  set_time_limit(120s)
  tab = open_tab("/")
  tab.click("Keep")
  shelf = tab.stored(:local, "ornaments")
  for button in ["Ask Grandmother", "New knot"] { tab.click(button) }
  swipe_all(tab, round_in(tab).shortcut)
  expect speech(tab).ends_with("My chalk was damp. Another!")
  while tab.is_enabled("Undo") { tab.press("ctrl+z") }
  swipe_all(tab, quick_win)
  expect speech(tab) == with_help

  expect captions(tab) == ["Not joined yet"] and tab.stored(:local, "ornaments") == shelf
  tab.click("Reshape")
  swipe_all(tab, quick_win)
  expect speech(tab) == without_help
}

test "an ornament and a round from before Grandmother open as they were, unhelped" {
  tab = open_tab("/")
  tab.store(:local, "ornaments", first_win)
  tab.store(:session, "tab-round", half_played)
  tab.reload()
  expect captions(tab) == ["Joined in 3 to her 4"] and tally(tab) == "3 1 4"
  swipe_all(tab, quick_win[1..])
  expect speech(tab) == without_help
  for _ in 0..2 { tab.press("ctrl+z") }
  expect ask(tab).contains(" 2 strokes to go.")

  tab.click("Reshape")
  expect speech(tab) == without_help and paths(tab) == paths(tab, first_shelf_drawing)
}

type Step = ask | obey | bow | undo | redo | start_over | new_knot | challenge | keep | reshape

// The model lists the round that each step of the history belongs to, and has one flag for each
// round.
test "in a random session, a round is helped just if she was asked in it before a score" {
  set_time_limit(120s)
  tab = open_tab("/")
  for button in ["Mute", "Amulet", "Keep"] { tab.click(button) }
  tab.reload()
  var rng = random.new(each(0..4))
  var is_helped: List<Bool> = [false], rounds: List<Int> = [0], now = 0, newest_is_helped = false
  kinds = Step.all[..] + [Step.undo, Step.undo, Step.redo]
  for _ in 0..80 {
    (step, before) = (kinds[rng.below(kinds.size)], round_in(tab))
    button = match step {
      :ask | :obey => "Ask Grandmother"
      :bow => "Bow across"
      :undo => "Undo"
      :redo => "Redo"
      :start_over => "Start over"
      :new_knot => "New knot"
      :challenge => "Challenge her"
      :keep => if tab.is_visible("Kept") { "Kept" } else { "Keep" }
      :reshape => css(".shelf li:first-child button", text: "Reshape")
    }

    tab.press_in(slate, "up")
    if tab.is_disabled(button) { continue }
    tab.click(button)
    if step == :obey { obey(tab) }
    match step {
      :ask | :obey => if before.restored()?.score is none { is_helped[rounds[now]] = true }
      :undo => now -= 1
      :redo => now += 1
      :keep => newest_is_helped = is_helped[rounds[now]]
      else => {}
    }

    is_new_round = step is :new_knot | :challenge | :reshape and round_in(tab) != before
    if is_new_round { is_helped.push(step == :reshape and newest_is_helped) }
    if is_new_round or step is :obey | :bow | :start_over {
      rounds = rounds[..=now] + [if is_new_round { is_helped.size - 1 } else { rounds[now] }]
      now += 1
    }

    expect round_in(tab).is_helped == is_helped[rounds[now]]
    expect tab.is_enabled("Undo") == (now > 0) and tab.is_enabled("Redo") == (now < rounds.size - 1)
  }
}
