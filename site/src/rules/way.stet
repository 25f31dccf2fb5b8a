// The search for a way to one line, which the dealer and the challenged cousin both use.
//
// Fold a knot by its symmetry, and each family of twin lines becomes a single line. A stroke then
// rejoins just one junction, so at best it mends one gap across a mirror or merges two families.
// A knot is one line when it has no such gap and one family. So if each stroke of a way does one of
// those two jobs, no way is shorter.
import random { Rng }
import ./herd { work_left }
import ./knot { Knot, Stroke }

// The opening, and then as few strokes as make one line. Each leaves less work, so it does one of
// the two jobs. Gives none if it gets stuck.
pub fn shortest_way(start: Knot, opening: [Stroke], edit rng: Rng) -> List<Stroke>? {
  var strokes: List<Stroke> = opening
  for _ in 0..=work_left(start.after(opening)) {
    so_far = work_left(start.after(strokes))
    if so_far == 0 { return strokes }
    strokes.push(try find_stroke(start, strokes, edit rng, work => work < so_far))
  }

  none
}

// A stroke to follow those already made, at a fresh junction, that leaves a wanted amount of work.
pub fn find_stroke(
  start: Knot,
  made: [Stroke],
  edit rng: Rng,
  is_wanted: fn(Int) -> Bool,
) -> Stroke? {
  knot = start.after(made)
  var choices = knot.strokes().filter(stroke => not made.any(other => other.at == stroke.at))
  rng.shuffle(edit choices)
  choices.first_where(stroke => is_wanted(work_left(knot.after([stroke]))))
}
