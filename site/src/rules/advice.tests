import random
import ./dealer { deal }
import ./frame { Frame }
import ./round { Round }
import ./samples { Pick, Tangle, across, down }
import ./saved { SavedRound }
import ./symmetry { Symmetry }

fn number_for(knot: Knot) -> Int { Advice.on(knot)?.to_go else 0 }

// Asks and obeys until she has no more to say, and returns her first number.
fn follow(start: Knot) -> Int {
  first = number_for(start)
  var knot = start
  for to_go in reverse 1..=first {
    advice = Advice.on(knot) else panic("she stopped short")
    lines = Herd.of(knot).line_count()
    knot = knot.bowed(advice.stroke)
    expect advice.to_go == to_go
    expect advice.words().ends_with("count.") == (Herd.of(knot).line_count() >= lines)
  }

  expect Herd.of(knot).line_count() == 1 and Advice.on(knot) is none
  first
}

test "her words give the direction and the number, and warn of a count that won't fall" {
  expect Advice { stroke: across(0, 1), to_go: 3, lowers_lines: true }.words()
    == "Bow across here. 3 strokes to go."
  expect Advice { stroke: down(0, 1), to_go: 1, lowers_lines: true }.words()
    == "Bow down here. 1 stroke to go."
  expect Advice { stroke: down(0, 1), to_go: 12, lowers_lines: false }.words()
    == "Bow down here. 12 strokes to go. Don't mind the count."
}

test "she counts any knot down to one line" (tangle: Tangle) { _ = follow(tangle.knot()) }

// A slow model that knows nothing of families or mirrors, and tries every stroke.
fn can_finish(knot: Knot, within: Int) -> Bool {
  is_one_line(knot)
    or (within > 0 and knot.strokes().any(stroke => can_finish(knot.bowed(stroke), within - 1)))
}

test "near the end, no search finds a shorter way than hers" (tangle: Tangle) {
  set_time_limit(120s)
  var knot = tangle.knot()
  while Advice.on(knot) is some(advice) {
    if advice.to_go <= 3 { expect not can_finish(knot, within: advice.to_go - 1) }
    knot = knot.bowed(advice.stroke)
  }
}

// Her number is 0 at one line, so if this holds of every knot, there's never a shorter way.
test "no stroke changes her number by more than one" (tangle: Tangle) {
  set_time_limit(120s)
  knot = tangle.knot()
  before = number_for(knot)
  for stroke in knot.strokes() { expect (number_for(knot.bowed(stroke)) - before).abs() <= 1 }
}

test "she beats the cousin from the start, and averages at most 10 after 60 random strokes" {
  set_time_limit(120s)
  (frame, symmetry) = (each(Frame.all), each(Symmetry.all))
  junctions = frame.junctions()
  var numbers = List<Int>(), rng = random.new(8)
  for seed in 0..20 {
    dealt = deal(frame, symmetry, seed)
    var knot = dealt.start
    for made in 0..60 {
      if made < 4 { expect number_for(knot) < dealt.cousin_score() + made }
      at = junctions[rng.below(junctions.size)]
      knot = knot.bowed(Stroke { at, direction: Direction.all[rng.below(2)] })
    }

    if not is_one_line(knot) { numbers.push(follow(knot)) }
  }

  expect numbers.size >= 10 and numbers.sum() <= 10 * numbers.size
}

test "she joins a knot in which every dot has a ring of its own" {
  set_time_limit(120s)
  plait = Knot(each(Frame.all), each(Symmetry.all))
  rings = plait.after(plait.strokes().filter(stroke => stroke.direction.gap == stroke.at.fence()))
  expect Herd.of(rings).line_count() == plait.frame.dots().size

  // It takes a stroke to bring in each set of twin dots, after the first.
  dot_sets = Set.of(plait.frame.dots().map(dot => plait.symmetry.eldest(dot)))
  expect follow(rings) == dot_sets.size - 1
}

test "a round gets the same advice once it's been saved and restored" (
  symmetry: Symmetry,
  seed: u8,
  picks: List<Pick>,
) {
  var played = Round(deal(:amulet, symmetry, seed))
  for pick in picks { played.bow(pick.stroke_in(:amulet)) }
  restored = SavedRound.of(played).restored() else panic("a dealt round checks")
  expect Advice.on(restored.knot()) == Advice.on(played.knot())
  expect number_for(played.knot()) < played.puzzle.cousin_score() + picks.size
}
