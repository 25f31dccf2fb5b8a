// The round that's on the slate, and all that can change it.
import ./rules/dealer { deal }
import ./rules/herd { Herd }
import ./rules/knot { Stroke }
import ./rules/round { Round }

// Everyone starts on the same knot, which was picked for its looks.
const first_puzzle = deal(:rug, :quarter_turn, seed: 12)

pub var round = Round(first_puzzle)

pub live knot = @round.knot()
pub live line_count = Herd.of(@knot).line_count()

pub fn bow(stroke: Stroke) { @round.bow(stroke) }
