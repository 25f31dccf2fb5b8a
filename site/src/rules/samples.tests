// Knots and strokes for the other tests to use.
import json
import ./frame { Frame }
import ./knot { Direction, Knot, Stroke }
import ./lattice { Point }
import ./saved { SavedRound }
import ./symmetry { Symmetry }

pub fn across(x: Int, y: Int) -> Stroke { Stroke { at: Point { x, y }, direction: :across } }
pub fn down(x: Int, y: Int) -> Stroke { Stroke { at: Point { x, y }, direction: :down } }

// A generated point would nearly always miss the knot, so this picks among its junctions.
pub data Pick { junction: u8, direction: Direction }

pub fn Pick.stroke_in(self, frame: Frame) -> Stroke {
  junctions = frame.junctions()
  Stroke { at: junctions[Int(@junction) % junctions.size], direction: @direction }
}

pub data Tangle { frame: Frame, symmetry: Symmetry, picks: List<Pick> }

pub fn Tangle.knot(self) -> Knot {
  Knot(@frame, @symmetry).after(@picks.map(pick => pick.stroke_in(@frame)))
}

// Ornaments just as the first version of the page stored them, one to a line.
const kept_file: [u8] = embed "kept/ornaments.jsonl"

pub const kept_ornaments: List<Text> = kept_file.utf8_lossy().lines().map(line => Text(line))

// A shelf with the first knot won in three, and a round that has one stroke. They were stored
// before the page had Grandmother, and when the cousin's wasted stroke always came first.
const first_win_file: [u8] = embed "kept/first-win.json"
const half_played_file: [u8] = embed "kept/half-played.json"

pub const first_win: Text = first_win_file.utf8_lossy()
pub const half_played: Text = half_played_file.utf8_lossy()

pub fn sample_ornament(number: Int) -> SavedRound {
  json.decode<SavedRound>(kept_ornaments[number])
}
