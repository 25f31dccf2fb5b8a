// A starting knot, which can't exist without the strokes that solve it.
import ./herd { is_one_line }
import ./knot { Knot, Stroke }

pub type Puzzle {
  pub readonly start: Knot,
  pub readonly cousin_strokes: List<Stroke>,
  pub readonly shortcut: List<Stroke>,
}
  // The cousin's strokes all land on the knot, and it's her last that first makes it one line.
  claim is_solution(@start, @cousin_strokes)
  // She can always be beaten.
  claim is_solution(@start, @shortcut) and @shortcut.size < @cousin_strokes.size

pub spec fn is_solution(start: Knot, strokes: [Stroke]) -> Bool {
  (every stroke in strokes { start.frame.can_bow(stroke.at) })
    and is_one_line(start.after(strokes))
    and every made in 0..strokes.size { not is_one_line(start.after(strokes[..made])) }
}

fn solves(start: Knot, strokes: [Stroke]) -> Bool {
  claim result == is_solution(start, strokes)

  for made, stroke in strokes {
    if not start.frame.can_bow(stroke.at) or is_one_line(start.after(strokes[..made])) {
      return false
    }
  }

  is_one_line(start.after(strokes))
}

// The dealer and the browser's storage only propose a puzzle. This decides.
pub fn Puzzle.checked(start: Knot, cousin_strokes: [Stroke], shortcut: [Stroke]) -> Puzzle? {
  spec both_solve = is_solution(start, cousin_strokes) and is_solution(start, shortcut)
  claim (result is not none) == (shortcut.size < cousin_strokes.size and both_solve)
  claim if result is some(puzzle) {
    identical(puzzle.start, start)
      and puzzle.cousin_strokes == cousin_strokes
      and puzzle.shortcut == shortcut
  }

  if shortcut.size >= cousin_strokes.size { return none }
  if not solves(start, cousin_strokes) or not solves(start, shortcut) { return none }
  Puzzle { start, cousin_strokes, shortcut }
}

pub fn Puzzle.cousin_score(self) -> Int {
  claim result == @cousin_strokes.size

  @cousin_strokes.size
}

// The cousin's slate after some of her strokes.
pub fn Puzzle.cousin_slate(self, strokes_shown: Int) -> Knot {
  require 0 <= strokes_shown <= @cousin_score()
  claim identical(result, @start.after(@cousin_strokes[..strokes_shown]))
  claim is_one_line(result) == (strokes_shown == @cousin_score())

  @start.after(@cousin_strokes[..strokes_shown])
}
