// What the player has made should outlast whatever happens to the page, in whichever tab.
import random
import test_tabs { BrowserTab, TabStorageArea, css, in_row, open_tab, wait }
import ./playing { paths, slate, tally, titles }
import ./views/chalk_drawing { first_shelf_drawing }

with test_tabs

// Every kind of step, three times in each of two tabs, in a random order.
fn session<T: Copy>(kinds: [T], seed: Int) -> List<(Int, T)> {
  var steps = List<(Int, T)>(), rng = random.new(seed)
  for which in [0, 0, 0, 1, 1, 1] { steps += kinds.map(kind => (which, kind)) }
  rng.shuffle(edit steps)
  steps
}

type SlateStep = bow | new_knot | undo | reload | reopen

fn work_on(tab: BrowserTab) -> (Text, List<Text>) { (tally(tab), paths(tab)) }

test "a slate changes only by what's done in its own tab" {
  set_time_limit(120s)
  var tabs = [open_tab("/"), open_tab("/")]

  // Without sound, this can run in the simulated browser, which is quicker.
  tabs[0].click("Mute")
  var changed_last = work_on(tabs[0])
  var expected = [changed_last, changed_last]
  for (which, step) in session(SlateStep.all, each(0..4)) + [(0, :reload), (1, :reload)] {
    tab = tabs[which]
    match step {
      :bow => for key in ["up", "a"] { tab.press_in(slate, key) }
      :new_knot => tab.click("New knot")
      :undo => tab.press("ctrl+z")
      :reload => tab.reload()
      :reopen => {
        tab.close()
        tabs[which] = open_tab("/")
        expected[which] = changed_last
      }
    }

    if step is :bow | :new_knot | :undo and work_on(tab) != expected[which] {
      changed_last = work_on(tab)
      expected[which] = changed_last
    }

    for i, other in tabs { expect work_on(other) == expected[i] }
  }
}

type ShelfStep = keep | rub_out | rub_out_and_put_back | crash

fn shelf(tab: BrowserTab) -> List<List<Text>> {
  List.filled_by(tab.count(css(".shelf li")), place => paths(tab, first_shelf_drawing + place))
}

// A crash may undo any recent write, except one to the area :unsent.
fn lose_recent_writes(tab: BrowserTab) {
  for key in tab.stored_keys(:local) { tab.store(:local, key, none, is_heard: false) }
  for key in tab.stored_keys(:device) { tab.store(:device, key, none, is_heard: false) }
}

test "every tab's shelf has just what was kept and not rubbed out, in order, even after a crash" {
  set_time_limit(120s)
  var tabs = [open_tab("/"), open_tab("/")], expected = List<List<Text>>()
  for (which, step) in session(ShelfStep.all[..] + [ShelfStep.keep], each(0..4)) {
    tab = tabs[which]
    match step {
      :keep => {
        for button in ["Amulet", "One mirror", "New knot", "Keep"] { tab.click(button) }
        expected.insert(0, paths(tab))
      }
      :rub_out | :rub_out_and_put_back => {
        if expected.is_empty() { continue }
        place = expected.size / 2
        tab.click(css(".shelf li:nth-child({place + 1}) [aria-label='Rub out']"))
        if step == :rub_out { _ = expected.remove(place) } else { tab.click("Put it back") }
      }
      :crash => {
        lose_recent_writes(tab)
        for other in tabs { other.close() }
        tabs = [open_tab("/"), open_tab("/")]
      }
    }

    // This lets the toasts go.
    wait(11s)
    for other in tabs { expect shelf(other) == expected }
  }
}

const copies: List<(TabStorageArea, Text)> = [(:local, "ornaments"), (:unsent, "spare-ornaments")]

// The browser has no lock on its stored texts. So another tab's save at the same instant, a crash,
// or the mending after one can each put an older text in place of a newer.
test "the shelf stays as you left it, whichever older texts take the place of its copies" {
  set_time_limit(120s)
  var rng = random.new(each(0..3))
  tabs = [open_tab("/"), open_tab("/")]
  var expected = List<Text>()
  var versions: List<List<Text?>> = [copies.map(((area, key)) => tabs[0].stored(area, key))]
  for (which, frame) in [(0, "Amulet"), (1, "Corral"), (0, "Four winds")] {
    tab = tabs[which]
    for symmetry in ["Half turn", "Two mirrors", "Quarter turn"] {
      if expected.size > 1 and rng.below(2) == 0 {
        tab.press_in(in_row(expected.remove(rng.below(expected.size)), "Rub out"), "enter")
      } else {
        for button in [frame, symmetry, "Keep"] { tab.press_in(button, "enter") }
        expected.insert(0, "{frame}, {symmetry.lower_ascii()}")
      }

      versions.push(copies.map(((area, key)) => tab.stored(area, key)))
      for i, (area, key) in copies { tab.store(area, key, versions[rng.below(versions.size)][i]) }
      if rng.below(3) == 0 { tab.reload() }
      for other in tabs { expect titles(other) == expected }
    }
  }
}
