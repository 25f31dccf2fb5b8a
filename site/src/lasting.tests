// What the player has made should outlast whatever happens to the page, in whichever tab.
import test_tabs { BrowserTab, css, open_tab }
import ./playing { paths, tally }

with test_tabs

type Which = Int where 0 <= it <= 1

type SlateStep = bow | new_knot | undo | reload | reopen
type SlateSteps = List<(Which, SlateStep)> where it.size <= 8

fn slate(tab: BrowserTab) -> (Text, List<Text>) { (tally(tab), paths(tab)) }

test "a slate changes only by what's done in its own tab" (steps: SlateSteps) {
  set_time_limit(120s)
  var tabs = [open_tab("/"), open_tab("/")]

  // Without sound, this can run in the simulated browser, which is quicker.
  tabs[0].click("Mute")
  var changed_last = slate(tabs[0])
  var expected = [changed_last, changed_last]
  for (which, step) in steps + [(0, :reload), (1, :reload)] {
    tab = tabs[which]
    match step {
      :bow => for key in ["up", "a"] { tab.press_in(css(".face"), key) }
      :new_knot => tab.click("New knot")
      :undo => tab.press("ctrl+z")
      :reload => tab.reload()
      :reopen => {
        tab.close()
        tabs[which] = open_tab("/")
        expected[which] = changed_last
      }
    }

    if step is :bow | :new_knot | :undo and slate(tab) != expected[which] {
      changed_last = slate(tab)
      expected[which] = changed_last
    }

    for i, other in tabs { expect slate(other) == expected[i] }
  }
}
