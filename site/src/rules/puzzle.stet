// A starting knot, which can't exist without the strokes that solve it.
import ./herd { Herd, is_one_line }
import ./knot { Knot, Stroke }

pub type Puzzle {
  pub readonly start: Knot,
  pub readonly cousin_strokes: List<Stroke>,
  pub readonly shortcut: List<Stroke>,
}
  // The mother and the calf start on different lines.
  claim are_apart(@start)
  // The cousin's strokes all land on the knot, and make it one line.
  claim solves(@start, @cousin_strokes)
  // She can always be beaten.
  claim solves(@start, @shortcut) and @shortcut.size < @cousin_strokes.size

pub fn are_apart(knot: Knot) -> Bool { Herd.of(knot).calf is not none }

pub fn solves(start: Knot, strokes: [Stroke]) -> Bool {
  strokes.all(stroke => start.frame.can_bow(stroke.at)) and is_one_line(start.after(strokes))
}

// The dealer and the browser's storage only propose a puzzle. This decides.
pub fn Puzzle.checked(start: Knot, cousin_strokes: [Stroke], shortcut: [Stroke]) -> Puzzle? {
  if not are_apart(start) or shortcut.size >= cousin_strokes.size { return none }
  if not solves(start, cousin_strokes) or not solves(start, shortcut) { return none }
  Puzzle { start, cousin_strokes, shortcut }
}

pub fn Puzzle.cousin_score(self) -> Int { @cousin_strokes.size }

// The cousin's slate after some of her strokes.
pub fn Puzzle.cousin_slate(self, strokes_shown: Int) -> Knot {
  require 0 <= strokes_shown <= @cousin_score()
  claim if strokes_shown == @cousin_score() { is_one_line(result) }

  @start.after(@cousin_strokes[..strokes_shown])
}
