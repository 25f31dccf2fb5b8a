// Zooming or moving the page should never change the knot, the count or the chosen junction.
import random
import test_tabs { css, open_tab }
import ../playing { bowing, choice, slate, tally }

with test_tabs

type Move = land | slide | lift

test "whatever several fingers do, they neither bow nor choose, and one finger still does" {
  set_time_limit(120s)
  tab = open_tab("/")
  tab.resize(390, 800)
  tab.click("Mute")
  var rng = random.new(each(0..2))
  if each(false, true) { tab.press_in(slate, "up") }
  chosen = choice(tab)
  for _ in 0..4 {
    // The first finger is a tap or a swipe until the second lands, on the slate or off it.
    tab.finger_down(bowing, 280.0, 260.0, finger: 1)
    if rng.below(2) == 0 { tab.finger_move(bowing, 320.0, 260.0, finger: 1) }
    landing = if rng.below(3) == 0 { css("#camels") } else { bowing }
    tab.finger_down(landing, 100.0, 100.0, finger: 2)
    var down: List<Int> = [1, 2]
    while not down.is_empty() {
      (x, y) = (200.0 + 200.0 * rng.float(), 200.0 + 200.0 * rng.float())
      which = rng.below(down.size)
      match Move.all[rng.below(Move.all.size)] {
        :land => if [3, 2, 1].first_where(finger => not down.has(finger)) is some(finger) {
          tab.finger_down(bowing, x, y, finger: finger)
          down.push(finger)
        }
        :slide => tab.finger_move(bowing, x, y, finger: down[which])
        :lift => tab.finger_up(finger: down.remove(which))
      }

      expect tally(tab) == "7 0 4" and choice(tab) == chosen
      expect tab.count(css(".bow")) == 0
    }
  }

  tab.finger_down(bowing, 280.0, 260.0)
  tab.finger_move(bowing, 320.0, 260.0)
  tab.finger_up()
  expect tally(tab) == "11 1 4"
}

test "a press is no swipe when it's the slate that moves under it" {
  tab = open_tab("/")
  tab.resize(1280, 700)
  tab.point_at(bowing, 300.0, 260.0)
  tab.pointer_down()
  match each("scroll", "narrow", "shorten") {
    "scroll" => tab.scroll_by(bowing, 0.0, 60.0)
    "narrow" => tab.resize(1180, 700)
    else => tab.resize(1280, 640)
  }

  tab.pointer_up()
  expect tally(tab) == "7 0 4" and choice(tab) == ""
}
