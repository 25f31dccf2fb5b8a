import json
import ./advice { Advice }
import ./dealer { deal }
import ./frame { Frame }
import ./round { Round }
import ./samples { Pick, Tangle, across, down }
import ./saved { SavedRound }
import ./symmetry { Symmetry }

// Grandmother finds her way by other means, so she can judge the cousin's number.
fn check_her_go(knot: Knot, seed: Int) {
  advice = Advice.on(knot) else {
    expect puzzle_on(knot, seed) is none
    return
  }

  puzzle = puzzle_on(knot, seed) else panic("she takes any knot of several lines")
  expect puzzle.start == knot and puzzle.cousin_score() == advice.to_go + 1
  expect not wasted_places(puzzle).is_empty()
}

// The places in her list that can be skipped to win.
fn wasted_places(puzzle: Puzzle) -> List<Int> {
  hers = puzzle.cousin_strokes
  List
    .filled_by(hers.size, place => place)
    .filter(place => is_one_line(puzzle.start.after(hers[..place] + hers[place + 1..])))
}

fn ringed(plait: Knot) -> Knot {
  plait.after(plait.strokes().filter(stroke => stroke.direction.gap == stroke.at.fence()))
}

fn with_at_most(to_go: Int, take knot: Knot) -> Knot {
  while Advice.on(knot) is some(advice) and advice.to_go > to_go {
    knot = knot.bowed(advice.stroke)
  }

  knot
}

test "she takes one stroke more than Grandmother on any knot" (tangle: Tangle, seed: u8) {
  set_time_limit(120s)
  check_her_go(tangle.knot(), seed)
}

test "she finds a stroke to waste with one to go, and refuses one line" (tangle: Tangle, seed: u8) {
  set_time_limit(120s)
  nearly_done = with_at_most(1, tangle.knot())
  check_her_go(nearly_done, seed)
  check_her_go(with_at_most(0, nearly_done), seed)
}

test "she takes a plain plait, and a ring round every dot, where no first stroke is wasted" {
  set_time_limit(120s)
  plait = Knot(each(Frame.all), each(Symmetry.all))
  for knot in [plait, ringed(plait)] { check_her_go(knot, 0) }
}

test "she bows a junction twice where no other will do for her wasted stroke" {
  knot = Knot(:amulet, :mirrors)
    .after([down(1, 0), down(3, 0), across(0, 1), across(4, 1), down(1, 2)])
    .after([across(3, 2), across(0, 3), across(2, 3), across(1, 4), across(3, 4)])
  hers = puzzle_on(knot, 39667)?.cousin_strokes else panic("it has several lines")
  expect Set.of(hers.map(stroke => stroke.at)).size == hers.size - 1
  check_her_go(knot, 39667)
}

// Her argument that there's a stroke to waste needs this.
expect Frame.all.all(frame => frame.dots().size % 4 == 1)

// These have two or more to go. With one, she has two strokes, and the wasted one can't be the
// last.
test "no place in her list can be skipped to win over three challenges in four" {
  set_time_limit(120s)
  (frame, symmetry) = (each(Frame.all), each(Symmetry.all))
  dealt = deal(frame, symmetry, 1).start
  knot = each(dealt, with_at_most(2, dealt), with_at_most(4, ringed(Knot(frame, symmetry))))
  var wins = Map<Int, Int>()
  for seed in 0..60 {
    puzzle = puzzle_on(knot, seed) else panic("it has several lines")
    for place in wasted_places(puzzle) { wins.get_or_insert(place, 0) += 1 }
  }

  expect wins.size >= 2 and wins.all((_, count) => count <= 45)
}

test "a challenge comes back from storage as it was" (tangle: Tangle, seed: u8, picks: List<Pick>) {
  set_time_limit(120s)
  var round = Round(puzzle_on(tangle.knot(), seed) else return)
  for pick in picks { round.bow(pick.stroke_in(tangle.frame)) }
  expect json.decode<SavedRound>(json.encode(SavedRound.of(round))).restored() == round
}
