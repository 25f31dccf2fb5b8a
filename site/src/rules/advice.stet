// Grandmother's way from any knot to one line.
//
// Each of her strokes mends a gap across a mirror or, once there are none, merges two families of
// twin lines. way.stet says why no way is shorter than one like that.
import ./herd { Herd, is_one_line }
import ./knot { Direction, Knot, Stroke }
import ./lattice { Point }

// `to_go` includes this stroke.
pub data Advice { stroke: Stroke, to_go: Int, lowers_lines: Bool }

pub fn Advice.on(knot: Knot) -> Advice? {
  claim (result is none) == is_one_line(knot)
  claim if result is some(advice) {
    knot.frame.can_bow(advice.stroke.at)
      and advice.lowers_lines
        == (Herd.of(knot.bowed(advice.stroke)).line_count() < Herd.of(knot).line_count())
  }

  // Nobody who keeps asking and obeying is left with several lines when her number runs out.
  claim if result is some(advice) {
    advice.stroke == next_stroke(knot) and leads_to_one_line(knot, advice.to_go)
  }

  if is_one_line(knot) { return none }
  stroke = next_stroke(knot)
  lowers_lines = lines_if_bowed(knot, stroke) < Herd.of(knot).line_count()
  Advice { stroke, to_go: strokes_to_go(knot), lowers_lines }
}

pub fn Advice.words(self) -> Text {
  warning = if @lowers_lines { "" } else { " Don't mind the count." }
  "Bow {@stroke.direction.name} here. {@to_go.with_noun("stroke", "strokes")} to go.{warning}"
}

// She plays her way out before she gives a number, so it doesn't rest on that argument.
fn strokes_to_go(take knot: Knot) -> Int {
  claim leads_to_one_line(old knot, result)

  if is_one_line(knot) { return 0 }
  stroke = next_stroke(knot)
  1 + strokes_to_go(knot.bowed(stroke))
}

// Either direction does the job, so she takes the one that leaves fewer lines.
fn next_stroke(knot: Knot) -> Stroke {
  claim knot.frame.can_bow(result.at)

  at = knot.gaps_across_mirrors().first()
    else where_families_meet(knot)
    else panic("a knot of several lines has a gap across a mirror, or two families")

  (across, down) = (Stroke { at, direction: :across }, Stroke { at, direction: :down })
  if lines_if_bowed(knot, down) < lines_if_bowed(knot, across) { down } else { across }
}

fn where_families_meet(knot: Knot) -> Point? {
  var families_at = Map<Point, Set<(Int, Int)>>()
  for line in Herd.of(knot).lines() {
    family = line.family(knot.symmetry)
    for visit in line.visits { families_at.get_or_insert(visit.step.to, Set()).add(family) }
  }

  knot.frame.junctions().first_where(at => families_at[at].size > 1)
}

fn lines_if_bowed(knot: Knot, stroke: Stroke) -> Int { Herd.of(knot.bowed(stroke)).line_count() }

// Making her stroke this many times gives one line, and no sooner.
spec fn leads_to_one_line(knot: Knot, to_go: Int) -> Bool {
  is_one_line(knot) returns _
    and if is_one_line(knot) {
      to_go == 0
    } else {
      to_go > 0
        and next_stroke(knot) returns _
        and knot.bowed(next_stroke(knot)) returns _
        and leads_to_one_line(knot.bowed(next_stroke(knot)), to_go - 1)
    }
}

// Make her stroke and ask again, and her number is lower by one. At 1, her stroke makes one line.
pub proof fn her_number_counts_down(knot: Knot, advice: Advice, next: Advice?) {
  require Advice.on(knot) == advice and Advice.on(knot.bowed(advice.stroke)) == next
  claim (next?.to_go else 0) == advice.to_go - 1
  claim is_one_line(knot.bowed(advice.stroke)) == (advice.to_go == 1)

  her_way_has_one_length(knot.bowed(advice.stroke), advice.to_go - 1, next?.to_go else 0)
}

proof fn her_way_has_one_length(knot: Knot, a: Int, b: Int) {
  require leads_to_one_line(knot, a) and leads_to_one_line(knot, b)
  claim a == b

  if a > 0 and b > 0 {
    her_way_has_one_length(knot.bowed(next_stroke(knot)), a - 1, b - 1)
  }
}
