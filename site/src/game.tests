import json
import test_tabs { BrowserTab, css, open_tab }
import ./playing { lines_drawn, paths, session, slate, swipe, swipe_all, tally, winning_strokes }
import ./rules/herd { is_one_line }
import ./rules/knot { Knot }
import ./rules/samples { across }

with test_tabs

test "Undo takes back a stroke and the score that it made, and Redo returns them" {
  tab = open_tab("/")
  expect tab.is_disabled("Undo") and tab.is_disabled("Start over")
  swipe_all(tab, winning_strokes)
  tab.click("Undo")
  expect tally(tab) == "5 2 4" and lines_drawn(tab) == 5 and tab.count(css(".race, .puff")) == 0
  expect tab.has_text(css("#news"), "They share a line")
  tab.press("ctrl+shift+z")
  expect tally(tab) == "1 3 4" and tab.is_disabled("Redo")
}

test "reshaping a finished knot leaves the score alone" {
  tab = open_tab("/")
  swipe_all(tab, winning_strokes + winning_strokes[2..])
  expect tally(tab) == "5 3 4"
}

test "Start over gives the same knot, New knot gives another, and both can be undone" {
  tab = open_tab("/")
  start = paths(tab)
  swipe(tab, across(1, 2))
  worked = paths(tab)
  tab.click("Start over")
  expect paths(tab) == start and tally(tab) == "7 0 4"
  tab.click("New knot")
  expect paths(tab) != start
  tab.press("ctrl+z")
  tab.press("ctrl+z")
  expect paths(tab) == worked and tally(tab) == "3 1 4"
}

test "New knot never deals the knot that's on the slate, even where there are few to deal" {
  set_time_limit(120s)
  tab = open_tab("/")
  for button in ["Amulet", "Two mirrors"] { tab.click(button) }
  for _ in 0..60 {
    before = paths(tab)
    tab.click("New knot")
    expect paths(tab) != before
  }
}

test "choosing a frame keeps the symmetry, and choosing it again keeps the knot" {
  tab = open_tab("/")
  tab.click("Two mirrors")
  tab.press_in(slate, "up")
  expect tab.is_visible("Bow across")
  tab.click("Corral")
  expect tab.texts(css("fieldset [aria-pressed=true]")) == ["Corral", "Two mirrors"]
  expect tally(tab).starts_with("{lines_drawn(tab, frame: :corral)} 0 ")
  expect not tab.is_visible("Bow across")
  dealt = paths(tab)
  tab.click("Corral")
  expect paths(tab) == dealt
}

test "a reload keeps the knot, the strokes and the cousin's score" {
  tab = open_tab("/")
  tab.click("Four winds")
  swipe(tab, across(0, 3), :winds)
  (drawn, counted) = (paths(tab), tally(tab))
  tab.reload()
  expect paths(tab) == drawn and tally(tab) == counted
}

test "a reload keeps this tab's strokes, though another tab has dealt a knot since" {
  (first, second) = (open_tab("/"), open_tab("/"))
  swipe(first, across(1, 2))
  second.click("Amulet")
  first.reload()
  expect tally(first) == "3 1 4"
}

test "a saved round whose solution has been tampered with is dropped" {
  tab = open_tab("/")
  honest = SavedRound.of(Round(deal(:amulet, :mirror, 1)))
  forged = SavedRound { ..honest, cousin_strokes: honest.shortcut[..1], shortcut: [] }
  idle = [across(3, 4), across(3, 4)]
  padded = SavedRound { ..honest, cousin_strokes: honest.cousin_strokes + idle }
  expect is_one_line(Knot(:amulet, :mirror).after(padded.start + padded.cousin_strokes))
  text = each(json.encode(forged), json.encode(padded), "not a round")
  tab.store(:local, "round", text)
  tab.store(:session, tab_key, text)
  tab.reload()
  expect tally(tab) == "7 0 4"
}

test "a tab whose own round can't be read gets the one that was changed last" {
  tab = open_tab("/")
  tab.click("Amulet")
  tab.store(:session, tab_key, "not a round")
  tab.reload()
  expect tally(tab) == "3 0 3"
}

test "a tab that can't save its own round keeps no older one, and saves again when it can" {
  (tab, other) = (open_tab("/"), open_tab("/"))
  expect tab.stored(:session, tab_key) is not none
  tab.set_storage_full(true)
  tab.click("Amulet")
  expect tab.stored(:session, tab_key) is none
  tab.set_storage_full(false)
  tab.click("Half turn")
  dealt = paths(tab)
  other.click("New knot")
  tab.reload()
  expect paths(tab) == dealt
}

type SlateStep = bow | new_knot | undo | reload | reopen

fn work_on(tab: BrowserTab) -> (Text, List<Text>) { (tally(tab), paths(tab)) }

test "a slate changes only by what's done in its own tab" {
  set_time_limit(120s)
  var tabs = [open_tab("/"), open_tab("/")]

  // Without sound, this can run in the simulated browser, which is quicker.
  tabs[0].click("Mute")
  var changed_last = work_on(tabs[0])
  var expected = [changed_last, changed_last]
  for (which, step) in session(SlateStep.all, each(0..4)) + [(0, :reload), (1, :reload)] {
    tab = tabs[which]
    match step {
      :bow => for key in ["up", "a"] { tab.press_in(slate, key) }
      :new_knot => tab.click("New knot")
      :undo => tab.press("ctrl+z")
      :reload => tab.reload()
      :reopen => {
        tab.close()
        tabs[which] = open_tab("/")
        expected[which] = changed_last
      }
    }

    if step is :bow | :new_knot | :undo and work_on(tab) != expected[which] {
      changed_last = work_on(tab)
      expected[which] = changed_last
    }

    for i, other in tabs { expect work_on(other) == expected[i] }
  }
}
