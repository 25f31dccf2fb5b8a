// Steps and questions that the page's tests share.
import json
import test_tabs { BrowserTab, css }
import ./drawing/layout { Layout }
import ./drawing/reading { count_woven_lines }
import ./rules/frame { Frame }
import ./rules/knot { Stroke }
import ./rules/samples { across, down }
import ./rules/saved { SavedRound }

// These solve the first knot in one stroke fewer than the cousin, by way of 9 lines and then 5.
pub const winning_strokes: List<Stroke> = [across(3, 0), across(4, 1), down(5, 4)]

// So do the cousin's first, second and fourth.
pub const quick_win: List<Stroke> = [down(1, 2), down(5, 6), across(1, 4)]

// This is just above the first knot's middle.
pub const the_crossing = across(0, -1)

pub fn swipe(tab: BrowserTab, stroke: Stroke, frame: Frame = :rug) {
  spot = Layout.of(frame).place_point(stroke.at)
  (dx, dy) = if stroke.direction == :across { (20.0, 0.0) } else { (0.0, 20.0) }
  tab.point_at(css("#bowing"), spot.x - dx, spot.y - dy)
  tab.pointer_down()
  tab.point_at(css("#bowing"), spot.x + dx, spot.y + dy)
  tab.pointer_up()
}

pub fn swipe_all(tab: BrowserTab, strokes: [Stroke]) {
  for stroke in strokes { swipe(tab, stroke) }
}

// Returns Grandmother's words.
pub fn ask(tab: BrowserTab) -> Text {
  tab.click("Ask Grandmother")
  tab.texts(css("#advice")).join("")
}

// Bows the junction that she has chosen, the way that she said.
pub fn obey(tab: BrowserTab) {
  tab.click(if tab.has_text(css("#advice"), "Bow across") { "Bow across" } else { "Bow down" })
}

// The lines, the player's strokes and the cousin's.
pub fn tally(tab: BrowserTab) -> Text { tab.texts(css(".tally dd")).join(" ") }

pub fn speech(tab: BrowserTab) -> Text { tab.texts(css("#speech")).join("") }
pub fn captions(tab: BrowserTab) -> List<Text> { tab.texts(css(".shelf p")) }

// A shelf as the first version of the page stored it.
pub fn shelf_of(entries: [Text]) -> Text { `{"newest_first":[` + entries.join(",") + "]}" }

pub fn round_in(tab: BrowserTab) -> SavedRound {
  json.decode<SavedRound>(tab.stored(:session, "tab-round") else panic("a tab saves its round"))
}

// One attribute of each of some elements that are side by side.
pub fn attributes(tab: BrowserTab, selector: Str, name: Str) -> List<Text> {
  List.filled_by(tab.count(css(selector)), i => {
    tab.attribute(css("{selector}:nth-child({i + 1})"), name) else panic("it has no such attribute")
  })
}

pub fn paths(tab: BrowserTab, drawing: Int = 0) -> List<Text> {
  attributes(tab, "#drawing-{drawing} path", "d")
}

// Counts a drawing's lines from its shapes alone, and checks that they go over and under by turns.
pub fn lines_drawn(tab: BrowserTab, drawing: Int = 0, frame: Frame = :rug) -> Int {
  count_woven_lines(Set.of(paths(tab, drawing)).keys().join(""), frame)
}
