// Searches for a puzzle: a starting knot, a way through it, and the cousin's slightly longer way.
import random { Rng }
import ./frame { Frame }
import ./herd { Herd, calf_step, work_left }
import ./knot { Knot }
import ./puzzle { Puzzle }
import ./sketch { looks_the_part, sketch }
import ./symmetry { Symmetry }
import ./way { find_stroke, shortest_way }

// In every frame and symmetry, a third or more of the sketches make a puzzle. So about one deal in
// ten thousand, at worst, uses up its tries.
const usual_tries = 20

// A test shows that this seed finds two puzzles for every frame and symmetry, so one is always new.
const fallback_seed = 0

// The same arguments always give the same puzzle. If a seed has no luck, the fallback seed is used.
pub fn deal(
  frame: Frame,
  symmetry: Symmetry,
  seed: Int,
  previous: Knot? = none,
  tries: Size = usual_tries,
) -> Puzzle {
  claim terminates
  claim sketch.sketch.calls.size <= tries + 20 and puzzle_from.calls.size <= tries + 20
  claim result.start.frame == frame and result.start.symmetry == symmetry

  // The mother and the calf start on different lines.
  claim are_apart(result.start)

  // The player can see that it's a new knot.
  claim if previous is some(knot) and knot.frame == frame {
    any at in frame.junctions() { result.start.join_at(at) != knot.join_at(at) }
  }

  search(frame, symmetry, seed, tries, previous)
    else search(frame, symmetry, fallback_seed, usual_tries, previous)
    else panic("the fallback seed finds a puzzle")
}

fn search(frame: Frame, symmetry: Symmetry, seed: Int, tries: Size, previous: Knot?) -> Puzzle? {
  var rng = random.new(seed)
  for _ in 0..tries {
    start = sketch(frame, symmetry, edit rng)
    if previous is some(knot) and look_alike(start, knot) { continue }
    if puzzle_from(start, edit rng) is some(found) { return found }
  }

  none
}

fn look_alike(a: Knot, b: Knot) -> Bool {
  a.frame == b.frame and a.frame.junctions().all(at => a.join_at(at) == b.join_at(at))
}

fn are_apart(knot: Knot) -> Bool {
  claim result == not Herd.of(knot).mother.has(calf_step)

  Herd.of(knot).calf is not none
}

fn puzzle_from(start: Knot, edit rng: Rng) -> Puzzle? {
  if not are_apart(start) or not looks_the_part(start) { return none }
  shortcut = try shortest_way(start, [], edit rng)

  // The cousin is quick but vain, and wastes a stroke on looks alone.
  at_first = work_left(start)
  wasted = try find_stroke(start, [], edit rng, work => work == at_first)
  var cousin_strokes = try shortest_way(start, [wasted], edit rng)
  if cousin_strokes.size != shortcut.size + 1 { return none }

  // The player has to find that stroke. It can be anywhere but last, when she'd already be done.
  _ = cousin_strokes.remove(0)
  cousin_strokes.insert(rng.below(cousin_strokes.size), wasted)
  Puzzle.checked(start, cousin_strokes, shortcut)
}
