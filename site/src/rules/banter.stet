// What the cousin says. Every number in it is counted from real strokes.
import ./herd { Herd }
import ./puzzle { Puzzle }
import ./round { Round }

const number_words: List<Text> = [
  "no", "one", "two", "three", "four", "five", "six", "seven", "eight", "nine", "ten",
]

fn in_words(number: Int) -> Text { number_words.get(number) else "{number}" }

pub fn remark(round: Round) -> Text {
  hers = in_words(round.puzzle.cousin_score())
  yours = in_words(round.score else round.strokes.size)
  rumor = "Grandmother can do it in {in_words(round.puzzle.shortcut.size)}."
  match round.verdict() {
    some(:won) if round.is_helped => {
      "You took {yours}, and I took {hers}? That was Grandmother's doing."
    }
    some(:won) => "You took {yours}, and I took {hers}? My chalk was damp. Another!"
    some(:tied) => "So, {hers} each. I was first, though. {rumor}"
    some(:lost) => "Pretty! But you took {yours}, and I took {hers}. {rumor}"
    none if round.strokes.size >= round.puzzle.cousin_score() => {
      "I was done after {hers} strokes. No hurry."
    }
    none => "Done! I did it in {hers} strokes."
  }
}

// What she says when she has shown this many of her strokes.
pub fn commentary(puzzle: Puzzle, strokes_shown: Int) -> Text {
  knot = puzzle.cousin_slate(strokes_shown)
  lines = Herd.of(knot).line_count()
  if strokes_shown == 0 {
    return "The same knot as yours: {lines} lines. Watch closely."
  }

  if lines == 1 {
    return "One line, in {in_words(strokes_shown)} strokes. I told you."
  }

  before = puzzle.cousin_slate(strokes_shown - 1)
  if lines < Herd.of(before).line_count() { return "There. Down to {lines} lines." }
  "That makes {lines} lines. Trust me."
}

// Her words give away nothing but the counts. Before her last, any two strokes get the same words
// if they begin with as many lines and leave as many, whether or not she needed them.
pub proof fn only_the_counts_matter(puzzle: Puzzle, shown: Int, other: Puzzle, other_shown: Int) {
  require 0 < shown < puzzle.cousin_score() and 0 < other_shown < other.cousin_score()
  require lines_on_her_slate(puzzle, shown - 1) == lines_on_her_slate(other, other_shown - 1)
  require lines_on_her_slate(puzzle, shown) == lines_on_her_slate(other, other_shown)
  claim if commentary(puzzle, shown) returns words {
    if commentary(other, other_shown) returns other_words { words == other_words }
  }
}

spec fn lines_on_her_slate(puzzle: Puzzle, strokes_shown: Int) -> Int {
  require 0 <= strokes_shown <= puzzle.cousin_score()

  Herd.of(puzzle.cousin_slate(strokes_shown)).line_count()
}
