// Steps and questions that the page's tests share.
import json
import random
import test_tabs { BoundingBox, BrowserTab, css, open_tab }
import ./drawing/layout { Layout }
import ./drawing/reading { count_woven_lines }
import ./rules/frame { Frame }
import ./rules/knot { Stroke }
import ./rules/lattice { Point }
import ./rules/samples { across, down }
import ./rules/saved { SavedRound }

// The slate takes the focus and the keys, and the layer over it takes the pointer.
pub const slate = css("#slate")
pub const bowing = css("#bowing")

// These solve the first knot in one stroke fewer than the cousin, by way of 9 lines and then 5.
pub const winning_strokes: List<Stroke> = [across(3, 0), across(4, 1), down(5, 4)]

// So do the cousin's first, second and fourth.
pub const quick_win: List<Stroke> = [down(1, 2), down(5, 6), across(1, 4)]

// This is just above the first knot's middle.
pub const the_crossing = across(0, -1)

// The tangle has 11 lines, and its shortest way has four strokes.
pub fn open_tangle() -> BrowserTab {
  tab = open_tab("/")
  swipe(tab, the_crossing)
  tab
}

pub fn tap(tab: BrowserTab, at: Point) {
  spot = Layout.of(:rug).place_point(at)
  tab.point_at(bowing, spot.x, spot.y)
  tab.pointer_down()
  tab.pointer_up()
}

pub fn swipe(tab: BrowserTab, stroke: Stroke, frame: Frame = :rug) {
  spot = Layout.of(frame).place_point(stroke.at)
  (dx, dy) = if stroke.direction == :across { (20.0, 0.0) } else { (0.0, 20.0) }
  tab.point_at(bowing, spot.x - dx, spot.y - dy)
  tab.pointer_down()
  tab.point_at(bowing, spot.x + dx, spot.y + dy)
  tab.pointer_up()
}

pub fn swipe_all(tab: BrowserTab, strokes: [Stroke]) {
  for stroke in strokes { swipe(tab, stroke) }
}

// Returns Grandmother's words.
pub fn ask(tab: BrowserTab) -> Text {
  tab.click("Ask Grandmother")
  advice(tab)
}

// Bows the junction that she has chosen, the way that she said.
pub fn obey(tab: BrowserTab) {
  tab.click(if advice(tab).contains("Bow across") { "Bow across" } else { "Bow down" })
}

// The lines, the player's strokes and the cousin's.
pub fn tally(tab: BrowserTab) -> Text { tab.texts(css(".tally dd")).join(" ") }

// What the cousin says, and what her ledge reads while she's showing.
pub fn speech(tab: BrowserTab) -> Text { tab.texts(css("#speech")).join("") }
pub fn progress(tab: BrowserTab) -> Text { tab.texts(css("#progress")).join("") }

// What Grandmother says.
pub fn advice(tab: BrowserTab) -> Text { tab.texts(css("#advice")).join("") }

// The chosen junction, as a screen reader is told of it.
pub fn choice(tab: BrowserTab) -> Text { tab.texts(css("#choice")).join("") }

// What the shelf lists. A notice above the ornaments comes first among the captions.
pub fn titles(tab: BrowserTab) -> List<Text> { tab.texts(css(".shelf h3")) }
pub fn captions(tab: BrowserTab) -> List<Text> { tab.texts(css(".shelf p")) }

// A shelf as the first version of the page stored it.
pub fn shelf_of(entries: [Text]) -> Text { `{"newest_first":[` + entries.join(",") + "]}" }

pub fn round_in(tab: BrowserTab) -> SavedRound {
  json.decode<SavedRound>(tab.stored(:session, "tab-round") else panic("a tab saves its round"))
}

// One attribute of each of some elements that are side by side.
pub fn attributes(tab: BrowserTab, selector: Str, name: Str) -> List<Text> {
  List.filled_by(tab.count(css(selector)), i => {
    tab.attribute(css("{selector}:nth-child({i + 1})"), name) else panic("it has no such attribute")
  })
}

pub fn paths(tab: BrowserTab, drawing: Int = 0) -> List<Text> {
  attributes(tab, "#drawing-{drawing} path", "d")
}

// Counts a drawing's lines from its shapes alone, and checks that they go over and under by turns.
pub fn lines_drawn(tab: BrowserTab, drawing: Int = 0, frame: Frame = :rug) -> Int {
  count_woven_lines(Set.of(paths(tab, drawing)).keys().join(""), frame)
}

// The junction of the felt rug that a mark lies on, from a transform like "translate(340 220)".
pub fn junction_of(transform: Str) -> Point {
  words = transform.replace("(", " ").replace(")", " ")
  numbers = words.split(' ').list().filter_map(word => word.to_int())
  Point { x: (numbers[0] - 300) / 40, y: (numbers[1] - 300) / 40 }
}

pub fn fits_across(box: BoundingBox, width: Int) -> Bool {
  0.0 <= box.x and box.x + box.width <= F64(width)
}

// Whether a box is all inside a window of this size.
pub fn is_in_view(box: BoundingBox, width: Int, height: Int, cut_off_above: F64 = 0.0) -> Bool {
  fits_across(box, width) and -cut_off_above <= box.y and box.y + box.height <= F64(height)
}

// Every kind of step, three times in each of two tabs, in a random order.
pub fn session<T: Copy>(kinds: [T], seed: Int) -> List<(Int, T)> {
  var steps = List<(Int, T)>(), rng = random.new(seed)
  for which in [0, 0, 0, 1, 1, 1] { steps += kinds.map(kind => (which, kind)) }
  rng.shuffle(edit steps)
  steps
}
