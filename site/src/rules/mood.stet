// How the mother camel feels about a knot.
import ./herd { Herd, work_left }
import ./knot { Knot }

pub const first_warmth = 0.2

// This is 1 for a single line, and falls toward 0 as the knot comes apart.
pub fn warmth(start: Knot, knot: Knot) -> F64 { first_warmth.pow(distance(knot) / distance(start)) }

// The count of lines comes first, and the work that's left settles a tie.
fn distance(knot: Knot) -> F64 {
  work = F64(work_left(knot))
  F64(Herd.of(knot).line_count() - 1) + work / (work + 1.0)
}

// What a stroke did, in words.
pub fn report(before: Knot, after: Knot) -> Text {
  (were, are) = (Herd.of(before).line_count(), Herd.of(after).line_count())
  if are == 1 {
    return "One unbroken line. She stands still, and the calf nurses."
  }

  if are < were {
    return "{were} lines merge into {are}. She turns her head nearer."
  }

  if were == 1 {
    return "The line splits into {are}. She turns her head away."
  }

  if are > were {
    return "{were} lines split into {are}. She turns her head away."
  }

  gain = work_left(before) - work_left(after)
  if gain > 0 {
    return "Still {are} lines, but better placed. She turns a little nearer."
  }

  if gain < 0 {
    return "Still {are} lines, and worse placed. She turns a little away."
  }

  "A new shape, but still {are} lines. She only blinks."
}
