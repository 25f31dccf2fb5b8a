import ./dealer { deal }
import ./samples { Pick }

test "a round comes back as it was" (symmetry: Symmetry, seed: u8, picks: List<Pick>) {
  var round = Round(deal(:amulet, symmetry, seed))
  for pick in picks { round.bow(pick.stroke_in(:amulet)) }
  expect json.decode<SavedRound>(json.encode(SavedRound.of(round))).restored() == round
}

test "made-up strokes count only if they land on the knot" (strokes: List<Stroke>) {
  saved = SavedRound { ..SavedRound.of(Round(deal(:amulet, :mirrors, 1))), strokes }
  landed = strokes.filter(stroke => Frame.amulet.junctions().has(stroke.at))
  expect saved.restored()?.strokes == landed
}
