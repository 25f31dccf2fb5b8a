// Swipes and taps on the slate, and what calls one off.
import random
import test_tabs { css, open_tab }
import ../playing { attributes, bowing, choice, paths, slate, swipe, tally }
import ../rules/samples { down }

with test_tabs

test "a swipe shows what it will do to each twin, and Escape calls it off" {
  tab = open_tab("/")
  tab.point_at(bowing, 320.0, 220.0)
  tab.pointer_down()
  tab.point_at(bowing, 370.0, 220.0)
  expect attributes(tab, ".ring", "transform")
    == ["340 220", "380 340", "260 380", "220 260"].map(spot => "translate({spot}) scale(40)")
  expect tab.count(css(".ring:nth-child(odd) .level, .ring:nth-child(even) .upright")) == 4
  tab.press("escape")
  tab.pointer_up()
  expect tally(tab) == "7 0 4"
}

test "a tap and a button, or the keys, make the same stroke as a swipe" {
  swiped = open_tab("/", browser: "swipe")
  swipe(swiped, down(1, -2))

  tapped = open_tab("/", browser: "tap")
  tapped.finger_down(bowing, 345.0, 215.0)
  tapped.finger_up()
  expect tally(tapped) == "7 0 4"
  tapped.click("Bow down")
  expect paths(tapped) == paths(swiped)

  typed = open_tab("/", browser: "keys")
  for key in ["d", "up", "up"] { typed.press_in(slate, key) }
  typed.key_down("d")
  typed.key_repeat("d")
  typed.key_up("d")
  expect paths(typed) == paths(swiped) and tally(typed) == "3 1 4"
  expect choice(typed) == "Crossing in row 5, column 8"
}

test "an interrupted touch is no stroke, and nor is a swipe that a second finger joins" {
  tab = open_tab("/")
  tab.finger_down(bowing, 320.0, 220.0)
  tab.finger_move(bowing, 370.0, 220.0)
  tab.cancel_touch()
  expect tally(tab) == "7 0 4" and tab.count(css(".bow")) == 0

  tab.finger_down(bowing, 320.0, 220.0)
  tab.finger_move(bowing, 370.0, 220.0)
  expect tab.count(css(".bow")) == 1
  tab.finger_down(bowing, 400.0, 300.0, finger: 2)
  tab.finger_move(bowing, 440.0, 300.0, finger: 2)
  tab.finger_up(finger: 2)
  expect tally(tab) == "7 0 4" and tab.count(css(".bow")) == 0
  tab.finger_up()
  expect tally(tab) == "7 0 4"
}

type Move = land | slide | lift

// Zooming or moving the page should never change the knot, the count or the chosen junction.
test "whatever several fingers do, they neither bow nor choose, and one finger still does" {
  set_time_limit(120s)
  tab = open_tab("/")
  tab.resize(390, 800)
  tab.click("Mute")
  var rng = random.new(each(0..2))
  if each(false, true) { tab.press_in(slate, "up") }
  chosen = choice(tab)
  for _ in 0..4 {
    // The first finger is a tap or a swipe until the second lands, on the slate or off it.
    tab.finger_down(bowing, 280.0, 260.0, finger: 1)
    if rng.below(2) == 0 { tab.finger_move(bowing, 320.0, 260.0, finger: 1) }
    landing = if rng.below(3) == 0 { css("#camels") } else { bowing }
    tab.finger_down(landing, 100.0, 100.0, finger: 2)
    var fingers: List<Int> = [1, 2]
    while not fingers.is_empty() {
      (x, y) = (200.0 + 200.0 * rng.float(), 200.0 + 200.0 * rng.float())
      which = rng.below(fingers.size)
      match Move.all[rng.below(Move.all.size)] {
        :land => if [3, 2, 1].first_where(finger => not fingers.has(finger)) is some(finger) {
          tab.finger_down(bowing, x, y, finger: finger)
          fingers.push(finger)
        }
        :slide => tab.finger_move(bowing, x, y, finger: fingers[which])
        :lift => tab.finger_up(finger: fingers.remove(which))
      }

      expect tally(tab) == "7 0 4" and choice(tab) == chosen
      expect tab.count(css(".bow")) == 0
    }
  }

  tab.finger_down(bowing, 280.0, 260.0)
  tab.finger_move(bowing, 320.0, 260.0)
  tab.finger_up()
  expect tally(tab) == "11 1 4"
}

test "a press is no swipe when it's the slate that moves under it" {
  tab = open_tab("/")
  tab.resize(1280, 700)
  tab.point_at(bowing, 300.0, 260.0)
  tab.pointer_down()
  match each("scroll", "narrow", "shorten") {
    "scroll" => tab.scroll_by(bowing, 0.0, 60.0)
    "narrow" => tab.resize(1180, 700)
    else => tab.resize(1280, 640)
  }

  tab.pointer_up()
  expect tally(tab) == "7 0 4" and choice(tab) == ""
}
