import ./knot { Stroke }
import ./round { Round, Verdict }
import ./samples { across, down }

test "every frame and symmetry deals the knot that the story tells of" {
  set_time_limit(120s)
  (frame, symmetry, seed) = (each(Frame.all), each(Symmetry.all), each(0..3))
  dealt = deal(frame, symmetry, seed)
  herd = Herd.of(dealt.start)
  calf = herd.calf else panic("the calf starts apart")
  expect frame.steps().all(step => calf.has(step) == frame.is_in_pen(step.dot()))
  rim = frame.steps().filter(step => frame.is_on_rim(step.to))
  expect 3 * rim.count(step => herd.mother.has(step)) >= 2 * rim.size
  expect not herd.strays.is_empty()

  // The cousin doesn't go on counting after she has finished.
  for shown in 0..dealt.cousin_score() {
    expect Herd.of(dealt.cousin_slate(shown)).line_count() > 1
  }
}

test "a search that runs out of tries gives the fallback puzzle, or on a second" {
  set_time_limit(120s)
  (frame, symmetry) = (each(Frame.all), each(Symmetry.all))
  fallback = deal(frame, symmetry, 5, tries: 0)
  expect fallback == search(frame, symmetry, fallback_seed, usual_tries, none)
  expect deal(frame, symmetry, 5, previous: fallback.start, tries: 0).start != fallback.start
}

// Otherwise a player would wait out all the tries, and keep getting the fallback puzzle.
test "no frame and symmetry is rarely solved, or keeps giving the same knot" {
  set_time_limit(120s)
  (frame, symmetry) = (each(Frame.all), each(Symmetry.all))
  found = List.filled_by(24, seed => search(frame, symmetry, seed, 1, none)).filter_map(it => it)
  expect found.size >= 4
  expect found.any(puzzle => puzzle.start != found[0].start)
}

test "a boast that isn't a solution, or that can't be beaten, is refused" {
  dealt = deal(:rug, :mirrors, 1)
  (start, cousin, shortcut) = (dealt.start, dealt.cousin_strokes, dealt.shortcut)
  expect Puzzle.checked(start, cousin, shortcut) == dealt
  expect Puzzle.checked(start, cousin, shortcut[1..]) is none
  expect Puzzle.checked(start, cousin + cousin, shortcut) is none
  expect Puzzle.checked(start, cousin + [across(0, 0)], shortcut) is none
  expect Puzzle.checked(start, shortcut, shortcut) is none
}

test "a puzzle can start with the camels on one line, but not with no strays as well" {
  shared = deal(:rug, :quarter_turn, 12).start.after([across(3, 0), across(4, 1)])
  (idle, last) = ([across(4, 1), across(4, 1)], [down(5, 4)])
  expect not are_apart(shared) and Puzzle.checked(shared, idle[..] + last, last)?.start == shared
  expect Puzzle.checked(shared.after(last), idle, []) is none
}

test "strokes that are made after there's one line don't count, for the cousin or the shortcut" {
  dealt = deal(:rug, :mirrors, 1)
  (start, cousin, shortcut) = (dealt.start, dealt.cousin_strokes, dealt.shortcut)

  // Bowing a crossing twice leaves it as it was.
  idle = [across(5, 6), across(5, 6)]
  for strokes in [cousin + idle, shortcut + idle] { expect herd.is_one_line(start.after(strokes)) }
  expect Puzzle.checked(start, idle + cousin, shortcut)?.cousin_score() == cousin.size + 2
  expect Puzzle.checked(start, cousin + idle, shortcut) is none
  expect Puzzle.checked(start, idle + cousin, shortcut + idle) is none
}

test "copying all but her first stroke doesn't always make one line" {
  dealt = List.filled_by(8, seed => deal(:rug, :quarter_turn, seed))
  expect not dealt.all(puzzle => herd.is_one_line(puzzle.start.after(puzzle.cousin_strokes[1..])))
}

fn verdict_on(puzzle: Puzzle, strokes: [Stroke]) -> Verdict? {
  var played = Round(puzzle)
  for stroke in strokes { played.bow(stroke) }
  played.verdict()
}

test "copying her ties, and no place in her list can be skipped to win over three deals in four" {
  set_time_limit(120s)
  (frame, symmetry) = (each(Frame.all), each(Symmetry.all))

  // Places from the start count up from 0, and those from the end count down from -1.
  var wins = Map<Int, Int>()
  for seed in 0..60 {
    dealt = deal(frame, symmetry, seed)
    hers = dealt.cousin_strokes
    expect verdict_on(dealt, hers) == :tied
    for skipped in 0..hers.size {
      if verdict_on(dealt, hers[..skipped] + hers[skipped + 1..]) != :won { continue }
      for place in [skipped, skipped - hers.size] { wins.get_or_insert(place, 0) += 1 }
    }
  }

  for _, count in wins { expect count <= 45 }
}
