// The player's work on one puzzle.
import ./herd { is_one_line }
import ./knot { Knot, Stroke }
import ./puzzle { Puzzle }

pub type Verdict = won | tied | lost

// `score` is how many strokes it took to make one line. Strokes after that are free reshaping.
pub type Round {
  pub readonly puzzle: Puzzle,
  pub readonly strokes: List<Stroke> = [],
  pub readonly score: Int? = none,
}
  claim if @score is some(score) {
    0 < score <= @strokes.size and is_one_line(@puzzle.start.after(@strokes[..score]))
  }

pub fn Round.new(take puzzle: Puzzle) -> Round { Round { puzzle } }

pub fn Round.knot(self) -> Knot { @puzzle.start.after(@strokes) }

pub fn Round.knot_before_last_stroke(self) -> Knot {
  require not @strokes.is_empty()

  @puzzle.start.after(@strokes[..@strokes.size - 1])
}

// A stroke that misses the knot isn't counted.
pub fn Round.bow(edit self, stroke: Stroke) {
  spec lands = (old @puzzle).start.frame.can_bow(stroke.at)
  claim @strokes == if lands { old @strokes + [stroke] } else { old @strokes }
  claim if old @score is not none { @score == old @score }
  claim if lands and old @score is none and is_one_line(@knot()) { @score == @strokes.size }

  if not @puzzle.start.frame.can_bow(stroke.at) { return }
  @strokes.push(stroke)
  if @score is none and is_one_line(@puzzle.start.after(@strokes)) { @score = @strokes.size }
}

pub fn Round.verdict(self) -> Verdict? {
  (yours, hers) = (try @score, @puzzle.cousin_score())
  if yours < hers { :won } else if yours == hers { :tied } else { :lost }
}
