// The player's work on one puzzle.
import ./herd { is_one_line }
import ./knot { Knot, Stroke }
import ./lattice { Point }
import ./puzzle { Puzzle }

pub type Verdict = won | tied | lost

// `score` is how many strokes it took to make one line. Strokes after that are free reshaping.
// `is_helped` says that Grandmother was asked while there was no score.
pub type Round {
  pub readonly puzzle: Puzzle,
  pub readonly strokes: List<Stroke> = [],
  pub readonly score: Int? = none,
  pub readonly is_helped: Bool,
}
  claim every stroke in @strokes { @puzzle.start.frame.can_bow(stroke.at) }
  claim if @score is some(score) {
    0 < score <= @strokes.size and is_one_line(@puzzle.start.after(@strokes[..score]))
  }
  // Nobody who has made one line goes without a score, or is charged for later strokes.
  claim every made in 0..=@strokes.size {
    if is_one_line(@puzzle.start.after(@strokes[..made])) {
      @score is some(score) and score <= made
    }
  }

pub fn Round.new(take puzzle: Puzzle, is_helped: Bool = false) -> Round {
  claim identical(result.puzzle, puzzle) and result.strokes.is_empty()
  claim result.is_helped == is_helped

  Round { puzzle, is_helped }
}

pub fn Round.start_over(edit self) {
  claim identical(@puzzle, old @puzzle) and @strokes.is_empty() and @is_helped == old @is_helped

  self = Round(@puzzle, @is_helped)
}

// Asking is free once there's a score.
pub fn Round.ask_for_help(edit self) {
  claim @is_helped == (old @is_helped or @score is none) and @has_same_play(old self)

  if @score is none { @mark_helped() }
}

pub fn Round.mark_helped(edit self) {
  claim @is_helped and @has_same_play(old self)

  @is_helped = true
}

pub spec fn Round.has_same_play(self, other: Round) -> Bool {
  identical(@puzzle, other.puzzle) and @strokes == other.strokes and @score == other.score
}

pub fn Round.knot(self) -> Knot {
  claim result.frame == @puzzle.start.frame and result.symmetry == @puzzle.start.symmetry
  claim every at: Point { result.join_at(at) == @puzzle.start.join_after(@strokes, at) }

  @puzzle.start.after(@strokes)
}

pub fn Round.knot_before_last_stroke(self) -> Knot {
  require not @strokes.is_empty()

  @puzzle.start.after(@strokes[..@strokes.size - 1])
}

// A stroke that misses the knot isn't counted.
pub fn Round.bow(edit self, stroke: Stroke) {
  spec lands = (old @puzzle).start.frame.can_bow(stroke.at)
  claim identical(@puzzle, old @puzzle)
  claim @is_helped == old @is_helped
  claim @strokes == if lands { old @strokes + [stroke] } else { old @strokes }
  claim if old @score is not none { @score == old @score }
  claim if lands and old @score is none and is_one_line(@knot()) { @score == @strokes.size }

  if not @puzzle.start.frame.can_bow(stroke.at) { return }
  @strokes.push(stroke)
  if @score is none and is_one_line(@puzzle.start.after(@strokes)) { @score = @strokes.size }
}

pub fn Round.verdict(self) -> Verdict? {
  claim (result is none) == (@score is none)
  claim (result == :won) == (@score is some(score) and score < @puzzle.cousin_strokes.size)
  claim (result == :tied) == (@score == @puzzle.cousin_strokes.size)

  (yours, hers) = (try @score, @puzzle.cousin_score())
  if yours < hers { :won } else if yours == hers { :tied } else { :lost }
}

// Whoever copies the cousin ties with her, and whoever finds the shortcut wins.
pub proof fn the_cousin_can_be_matched_and_beaten(round: Round) {
  claim if round.strokes == round.puzzle.cousin_strokes { round.verdict() == :tied }
  claim if round.strokes == round.puzzle.shortcut { round.verdict() == :won }
}
