import test_tabs { BrowserTab, css, open_tab }
import ../playing {
  advice, ask, attributes, captions, choice, is_in_view, junction_of, obey, paths, slate, speech,
  swipe, swipe_all, tally, the_crossing, winning_strokes,
}
import ../rules/knot { Stroke }
import ../rules/symmetry { Symmetry }
import ../rules/samples { across, down }

with test_tabs

test "asking changes nothing on the slate, and following her makes one line" {
  tab = open_tab("/")
  tab.click("Export SVG")
  expect tab.count(css("#grandmother *")) == 0
  words = ask(tab)
  chosen = choice(tab)
  expect words.contains(" here. 3 strokes to go.") and tab.is_focused(slate)
  expect tally(tab) == "7 0 4" and tab.is_disabled("Undo")
  tab.click("Export SVG")
  expect tab.downloads()[0].text() == tab.downloads()[1].text()

  tab.press_in(slate, "down")
  expect ask(tab) == words and choice(tab) == chosen
  for number in ["3 strokes", "2 strokes", "1 stroke"] {
    expect ask(tab).contains(" here. {number} to go.")
    obey(tab)
  }

  expect tally(tab) == "1 3 4" and tab.is_disabled("Ask Grandmother")
}

test "she leads out of a dead end, and her number still falls after a reload" {
  tab = open_tab("/")
  swipe(tab, down(1, 2))
  expect tally(tab) == "3 1 4"
  expect ask(tab).ends_with(" 2 strokes to go. Don't mind the count.")
  obey(tab)
  expect tab.count(css("#grandmother *")) == 0
  tab.reload()
  expect ask(tab).ends_with(" 1 stroke to go.")
  obey(tab)
  expect tally(tab) == "1 3 4"
}

test "she stays while you aim, and leaves at any change to the slate" {
  set_time_limit(120s)
  tab = open_tab("/")
  tab.click("Keep")
  swipe_all(tab, winning_strokes[..2])
  tab.click("Undo")
  words = ask(tab)
  for key in ["left", "escape"] { tab.press(key) }
  tab.click("Show me")
  expect advice(tab) == words and tab.count(css("#pointer")) == 1
  tab.click(each("Undo", "Redo", "Start over", "New knot", "Amulet", "Reshape"))
  expect tab.count(css("#grandmother *, #pointer")) == 0
}

test "her button, her words and the knot are on the screen together, and nothing moves for her" {
  set_time_limit(120s)
  tab = open_tab("/")
  (width, height) = each((390, 800), (1280, 900))
  tab.resize(width, height)

  // Here she has the most to say.
  swipe(tab, down(1, 2))
  fixed = [slate, css(".toolbar"), css(".grandmother button")]
  before = fixed.map(part => tab.bounding_box(part))
  expect ask(tab).ends_with("count.")
  expect fixed.map(part => tab.bounding_box(part)) == before and before[0].y >= 0.0
  for part in [".grandmother button", "#grandmother svg", "#advice"] {
    box = tab.bounding_box(css(part))
    expect before[0].y + before[0].height <= box.y and is_in_view(box, width, height)
  }

  obey(tab)
  expect fixed.map(part => tab.bounding_box(part)) == before
}

// Reads a stroke from each of her arrows.
fn strokes_pointed_out(tab: BrowserTab) -> List<Stroke> {
  attributes(tab, "#pointer .arrow", "transform").map(transform => Stroke {
    at: junction_of(transform),
    direction: if transform.contains("rotate(0)") { :across } else { :down },
  })
}

test "her rings, her words and the chosen junction agree, and each twin's arrow makes her stroke" {
  set_time_limit(120s)
  tab = open_tab("/")
  symmetry = each(Symmetry.all)
  tab.click(symmetry.title)
  while tab.is_enabled("Ask Grandmother") {
    words = ask(tab)
    arrows = strokes_pointed_out(tab)
    at = arrows[0].at
    expect words.starts_with("Bow {arrows[0].direction.name} here.")
    expect arrows.map(arrow => arrow.at) == symmetry.twins(at)
    expect tab.count(css("#pointer .twin")) == arrows.size - 1
    expect tab.attribute(css("#pointer .ring:not(.twin)"), "transform")
      == "translate({300 + 40 * at.x} {300 + 40 * at.y})"

    place = "row {at.y + 7}, column {at.x + 7}"
    expect tab.has_text(css("#grandmother[role=status]"), "{place}.")
    expect choice(tab).ends_with(place)

    obey(tab)
    obeyed = paths(tab)
    for arrow in arrows {
      tab.click("Undo")
      swipe(tab, arrow)
      expect paths(tab) == obeyed
    }
  }
}

test "she and the cousin can point at once, each with a mask of her own" {
  tab = open_tab("/")
  for button in ["Show me", "Next", "Ask Grandmother"] { tab.click(button) }
  for marks in ["#pointer", "#cousin-stroke"] {
    link = tab.attribute(css("{marks} .shade"), "mask") else panic("it has a mask")
    id = link.replace("url(", "").replace(")", "")
    expect tab.count(css(id)) == 1 and tab.count(css("{marks} {id}")) == 1
  }
}

test "she can be followed by G, A and D alone, and G does nothing once there's one line" {
  tab = open_tab("/")
  swipe(tab, the_crossing)
  expect tally(tab) == "11 1 4"
  tab.focus(slate)
  for number in [4, 3, 2, 1] {
    tab.press("g")
    expect advice(tab).contains(" here. {number} stroke")
    tab.press(if advice(tab).contains("across") { "a" } else { "d" })
  }

  tab.press("g")
  expect tally(tab) == "1 5 4" and tab.count(css("#grandmother *, #pointer")) == 0
  expect speech(tab).starts_with("Pretty! But you took five, and I took four.")
  tab.click("Keep")
  expect captions(tab) == ["Joined in 5 to her 4, with Grandmother"]
}

test "How to play explains her, and lists her key" {
  tab = open_tab("/")
  for button in ["How to play", "Keys"] { tab.click(button) }
  expect tab.has_text(css("dialog"), "Ask Grandmother, or press G on the slate.")
  expect tab.has_text(css("dialog details"), "Ask Grandmother")
}
