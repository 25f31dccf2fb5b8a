import ./dealer { deal }
import ./lattice { Point }
import ./samples { Pick, kept_ornaments }

test "a round comes back as it was" (
  symmetry: Symmetry,
  seed: u8,
  picks: List<Pick>,
  is_helped: Bool,
) {
  var round = Round(deal(:amulet, symmetry, seed), is_helped)
  for pick in picks { round.bow(pick.stroke_in(:amulet)) }
  expect json.decode<SavedRound>(json.encode(SavedRound.of(round))).restored() == round
}

test "a won and reshaped round comes back with its score, in every frame and symmetry" {
  dealt = deal(each(Frame.all), each(Symmetry.all), 3)
  var round = Round(dealt)
  for stroke in dealt.shortcut + dealt.cousin_strokes { round.bow(stroke) }
  expect round.score == dealt.shortcut.size
  expect json.decode<SavedRound>(json.encode(SavedRound.of(round))).restored() == round
}

test "made-up strokes count only if they land on the knot" (strokes: List<Stroke>) {
  saved = SavedRound { ..SavedRound.of(Round(deal(:amulet, :mirrors, 1))), strokes }
  landed = strokes.filter(stroke => Frame.amulet.junctions().has(stroke.at))
  expect saved.restored()?.strokes == landed
  expect saved.restored()?.knot() == saved.knot()
}

// An `o` is a dot, an `x` is a crossing, and `-` and `|` are gaps.
fn diagram(knot: Knot) -> Text {
  reach = knot.frame.reach()
  var rows = ""
  for y in (1 - reach)..reach {
    for x in (1 - reach)..reach { rows.add(symbol_at(knot, Point { x, y })) }
    rows.add("\n")
  }

  rows
}

fn symbol_at(knot: Knot, at: Point) -> Str {
  if knot.frame.dots().has(at) { return "o" }
  if not knot.frame.can_bow(at) { return "." }
  match knot.join_at(at) {
    :crossed => "x"
    :level => "-"
    :upright => "|"
  }
}

fn described(round: Round) -> Text {
  knot = round.knot()
  scores = "{round.score.map(score => "{score}") else "none"} to her {round.puzzle.cousin_score()}"
  "{knot.frame.name}, {knot.symmetry.name}, {scores}\n{diagram(knot)}"
}

const kept_shapes: [u8] = embed "kept/shapes.txt"

// An ornament is rebuilt from its strokes, so it changes if its frame's plan does, or what a stroke
// means. If this fails, people's shelves would change too. Don't edit the samples to match, but
// give the new plan a new name, and add a sample of that.
test "ornaments that people have kept still have their shapes and scores" {
  rounds = kept_ornaments.map(text => {
    json.decode<SavedRound>(text).restored() else panic("its puzzle no longer checks")
  })

  expect rounds.map(described).join("\n") == kept_shapes.utf8_lossy()
  expect not rounds.any(round => round.is_helped)
  expect Set.of(rounds.map(round => round.knot().frame)) == Set.of(Frame.all)
  expect Set.of(rounds.map(round => round.knot().symmetry)) == Set.of(Symmetry.all)
}
