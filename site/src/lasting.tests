// What the player has made should outlast whatever happens to the page, in whichever tab.
import random
import test_tabs { BrowserTab, css, open_tab }
import ./playing { paths, tally }

with test_tabs

// Every kind of step, three times in each of two tabs, in a random order.
fn session<T: Copy>(kinds: [T], seed: Int) -> List<(Int, T)> {
  var steps = List<(Int, T)>(), rng = random.new(seed)
  for which in [0, 0, 0, 1, 1, 1] { steps += kinds.map(kind => (which, kind)) }
  rng.shuffle(edit steps)
  steps
}

type SlateStep = bow | new_knot | undo | reload | reopen

fn slate(tab: BrowserTab) -> (Text, List<Text>) { (tally(tab), paths(tab)) }

test "a slate changes only by what's done in its own tab" {
  set_time_limit(120s)
  var tabs = [open_tab("/"), open_tab("/")]

  // Without sound, this can run in the simulated browser, which is quicker.
  tabs[0].click("Mute")
  var changed_last = slate(tabs[0])
  var expected = [changed_last, changed_last]
  for (which, step) in session(SlateStep.all, each(0..4)) + [(0, :reload), (1, :reload)] {
    tab = tabs[which]
    match step {
      :bow => for key in ["up", "a"] { tab.press_in(css(".face"), key) }
      :new_knot => tab.click("New knot")
      :undo => tab.press("ctrl+z")
      :reload => tab.reload()
      :reopen => {
        tab.close()
        tabs[which] = open_tab("/")
        expected[which] = changed_last
      }
    }

    if step is :bow | :new_knot | :undo and slate(tab) != expected[which] {
      changed_last = slate(tab)
      expected[which] = changed_last
    }

    for i, other in tabs { expect slate(other) == expected[i] }
  }
}
