// The round that's on the slate, and all that can change it.
import ./rules/dealer { deal }
import ./rules/herd { Herd }
import ./rules/knot { Stroke }
import ./rules/mood
import ./rules/round { Round }

// Everyone starts on the same knot, which was picked for its looks.
const first_puzzle = deal(:rug, :quarter_turn, seed: 12)

pub var round = Round(first_puzzle)
pub var news = "She won’t look at her calf. Try bowing where two colors meet."

// The stroke that made the knot what it is, unless something else has changed it since.
pub var fresh_stroke: Stroke? = none

pub live knot = @round.knot()
pub live line_count = Herd.of(@knot).line_count()
pub live warmth = mood.warmth(@round.puzzle.start, @knot)

pub fn bow(stroke: Stroke) {
  before = @round.knot()
  @round.bow(stroke)
  @fresh_stroke = stroke
  @news = mood.report(before, @round.knot())
}
