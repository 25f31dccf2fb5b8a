// The cousin's go at a knot of the player's own. Unlike the dealer, she can't try another knot.
import random { Rng }
import ./herd { is_one_line }
import ./knot { Knot, Stroke }
import ./puzzle { Puzzle }
import ./way { shortest_way }

// A knot that's one line makes no puzzle, since she couldn't be beaten on it.
pub fn puzzle_on(start: Knot, seed: Int) -> Puzzle? {
  claim terminates
  claim (result is none) == is_one_line(start)
  claim if result is some(puzzle) {
    identical(puzzle.start, start) and puzzle.cousin_strokes.size == puzzle.shortcut.size + 1
  }

  if is_one_line(start) { return none }
  var rng = random.new(seed)
  shortcut = shortest_way(start, [], edit rng) else panic("some stroke always leaves less work")
  with_wasted_stroke(start, shortcut, edit rng) else panic("there's always a stroke to waste")
}

// Puts the wasted stroke anywhere but last, and at a junction of its own if one will do.
//
// Some stroke always does. In a way of two or more, she can follow her first with the other
// direction at the same junction. With one to go, she can rejoin a junction on a mirror, or one
// where a family meets itself. Two families could meet only each other just with a half turn, and
// Grinberg's theorem rules that out, since a frame's dots number one more than a multiple of four.
fn with_wasted_stroke(start: Knot, shortcut: [Stroke], edit rng: Rng) -> Puzzle? {
  var places = List.filled_by(shortcut.size, place => place), candidates = start.strokes()
  rng.shuffle(edit places)
  rng.shuffle(edit candidates)
  candidates.sort_by(wasted => shortcut.any(needed => needed.at == wasted.at))
  for place in places {
    for wasted in candidates {
      hers = shortcut[..place] + [wasted] + shortcut[place..]

      // The full check traces the knot after every stroke, so this weeds out the failures first.
      if not is_one_line(start.after(hers)) or is_one_line(start.after(hers[..shortcut.size])) {
        continue
      }

      if Puzzle.checked(start, hers, shortcut) is some(puzzle) { return puzzle }
    }
  }

  none
}
