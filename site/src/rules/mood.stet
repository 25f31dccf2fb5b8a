// How the mother camel feels about a knot.
import ./herd { Herd, work_left }
import ./knot { Knot }

pub const first_warmth = 0.2

// This is 1 for a single line, and falls toward 0 as the knot comes apart.
pub fn warmth(start: Knot, knot: Knot) -> F64 { first_warmth.pow(distance(knot) / distance(start)) }

// The count of lines comes first, and the work that's left settles a tie.
fn distance(knot: Knot) -> F64 {
  work = F64(work_left(knot))
  F64(Herd.of(knot).line_count() - 1) + work / (work + 1.0)
}

const nursing = "One unbroken line. She stands still, and the calf nurses."

// How things stand, and what to try.
pub fn outlook(knot: Knot) -> Str {
  herd = Herd.of(knot)
  if herd.line_count() == 1 { return nursing }
  if herd.calf is none {
    return "They share a line, but she won’t settle until the strays join it."
  }

  "She won’t take her calf yet. Try bowing where two colors meet."
}

// What a stroke did.
pub fn report(before: Knot, after: Knot) -> Text {
  (were, are) = (Herd.of(before).line_count(), Herd.of(after).line_count())
  gain = work_left(before) - work_left(after)
  match are {
    1 => nursing
    _ if were == 1 => "The line splits into {are}. She turns her head away."
    _ if are > were => "{were} lines split into {are}. She turns her head away."
    _ if are < were => "{were} lines merge into {are}. She turns her head nearer."
    _ if gain > 0 => "Still {are} lines, but better placed. She turns a little nearer."
    _ if gain < 0 => "Still {are} lines, and worse placed. She turns a little away."
    else => "A new shape, but still {are} lines. She only blinks."
  }
}
