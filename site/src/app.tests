import test_tabs { css, open_tab, wait }
import ./drawing/reading { count_woven_lines, read_strands }
import ./playing {
  attributes, bowing, choice, lines_drawn, paths, slate, swipe, swipe_all, tally, winning_strokes,
}
import ./rules/samples { across, down }

with test_tabs

test "the page opens on a woven knot of seven lines" {
  tab = open_tab("/")
  expect lines_drawn(tab) == 7 and tally(tab) == "7 0 4"

  // Ochre and white come first, and the five strays are four twins and one other.
  colors = attributes(tab, "#drawing-0 path", "stroke")
  expect colors[..2] == ["#e9a93f", "#f8f4e8"] and Set.of(colors).size == 4
}

test "a gap's dash lies the way that the bow went, and bowing along it closes the gap" {
  tab = open_tab("/")
  dash = css(".gap[d^='M300.0,260.0']")
  tab.press_in(slate, "up")
  tab.click("Bow across")
  expect tab.attribute(dash, "d") == "M300.0,260.0m-6 0h12"
  tab.click("Bow down")
  expect tab.attribute(dash, "d") == "M300.0,260.0m0-6v12"
  tab.click("Bow down")
  expect tab.count(dash) == 0 and tally(tab) == "7 3 4"
}

test "the drawing and the tally follow each swipe" {
  tab = open_tab("/")
  for i, lines in [9, 5, 1] {
    swipe(tab, winning_strokes[i])
    expect lines_drawn(tab) == lines and tally(tab) == "{lines} {i + 1} 4"
  }
}

test "a swipe shows what it will do to each twin, and Escape calls it off" {
  tab = open_tab("/")
  tab.point_at(bowing, 320.0, 220.0)
  tab.pointer_down()
  tab.point_at(bowing, 370.0, 220.0)
  expect attributes(tab, ".ring", "transform")
    == ["340 220", "380 340", "260 380", "220 260"].map(spot => "translate({spot}) scale(40)")
  expect tab.count(css(".ring:nth-child(odd) .level, .ring:nth-child(even) .upright")) == 4
  tab.press("escape")
  tab.pointer_up()
  expect tally(tab) == "7 0 4"
}

test "an interrupted touch is no stroke, and nor is a swipe that a second finger joins" {
  tab = open_tab("/")
  tab.finger_down(bowing, 320.0, 220.0)
  tab.finger_move(bowing, 370.0, 220.0)
  tab.cancel_touch()
  expect tally(tab) == "7 0 4" and tab.count(css(".bow")) == 0

  tab.finger_down(bowing, 320.0, 220.0)
  tab.finger_move(bowing, 370.0, 220.0)
  expect tab.count(css(".bow")) == 1
  tab.finger_down(bowing, 400.0, 300.0, finger: 2)
  tab.finger_move(bowing, 440.0, 300.0, finger: 2)
  tab.finger_up(finger: 2)
  expect tally(tab) == "7 0 4" and tab.count(css(".bow")) == 0
  tab.finger_up()
  expect tally(tab) == "7 0 4"
}

test "a tap and a button, or the keys, make the same stroke as a swipe" {
  swiped = open_tab("/", browser: "swipe")
  swipe(swiped, down(1, -2))

  tapped = open_tab("/", browser: "tap")
  tapped.finger_down(bowing, 345.0, 215.0)
  tapped.finger_up()
  expect tally(tapped) == "7 0 4"
  tapped.click("Bow down")
  expect paths(tapped) == paths(swiped)

  typed = open_tab("/", browser: "keys")
  for key in ["d", "up", "up"] { typed.press_in(slate, key) }
  typed.key_down("d")
  typed.key_repeat("d")
  typed.key_up("d")
  expect paths(typed) == paths(swiped) and tally(typed) == "3 1 4"
  expect choice(typed) == "Crossing in row 5, column 8"
}

test "the mother turns nearer or away, and the calf nurses just while there's one line" {
  tab = open_tab("/")
  scene = css("#camels")
  expect tab.name_of(scene) == "The mother looks away from her calf"
  aloof = tab.attribute(css("#mother-head"), "transform")
  swipe(tab, across(1, 2))
  wait(2s)
  expect tab.texts(css("#news")) == ["7 lines merge into 3. She turns her head nearer."]
  expect tab.name_of(scene) == "The mother looks toward her calf"
  expect tab.attribute(css("#mother-head"), "transform") != aloof

  other = open_tab("/", browser: "other")
  swipe_all(other, winning_strokes)
  expect other.name_of(scene) == "The calf is nursing"
  swipe(other, down(5, 4))
  expect other.name_of(scene) != "The calf is nursing"
}

test "chalk puffs at every twin, and both colors race round the whole of a finished line" {
  tab = open_tab("/")
  swipe_all(tab, winning_strokes[..2])
  expect tab.count(css(".puff")) == 4 and tab.count(css(".race")) == 0
  swipe(tab, winning_strokes[2])
  for color in ["ochre", "white"] {
    course = attributes(tab, ".race .{color} path", "d").join("")
    expect count_woven_lines(course, :rug) == 1
    expect read_strands(course).size == read_strands(paths(tab)[0]).size
  }
}

test "the fiddle stays muted after a reload" {
  tab = open_tab("/")
  swipe_all(tab, winning_strokes)
  tab.click("Mute")
  tab.reload()
  tab.click("Unmute")
  expect tab.is_visible("Mute")
}

test "the help opens and closes, and gaps across a mirror are marked as it says" {
  tab = open_tab("/")
  tab.click("How to play")
  expect tab.has_text(css("dialog"), "A gap that cuts across a mirror")
  tab.click("Close")
  expect tab.count(css("dialog, .blocking, .mirrors path")) == 0

  // The amulet's calf is fenced in on all four sides, and the first key chooses the top one.
  for button in ["Amulet", "Two mirrors"] { tab.click(button) }
  marked = tab.count(css(".blocking"))
  expect marked >= 4 and tab.count(css(".mirrors path")) == 2
  for key in ["up", "a"] { tab.press_in(slate, key) }
  expect tab.count(css(".blocking")) == marked - 2
}

test "the page fits a phone, a tablet and a laptop, and the slate holds still during play" {
  tab = open_tab("/")
  tab.resize(each(340, 768, 1100), 800)
  before = tab.bounding_box(bowing)
  for stroke in winning_strokes {
    swipe(tab, stroke)
    expect tab.bounding_box(bowing) == before
  }

  tab.click("Keep")
  expect tally(tab) == "1 3 4" and not tab.overflows_horizontally(css("html, .ledge"))
}

test "random use never breaks the page" {
  set_time_limit(120s)
  tab = open_tab("/")
  tab.run_random_steps(60)
  expect tab.count(css("#drawing-0 path")) >= 2
}
