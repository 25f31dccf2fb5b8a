// Turns a line into smooth strands, with a real break wherever it passes under another.
import ../rules/lattice { Heading }
import ../rules/line { Line, Visit }
import ./layout { Layout }
import ./vector { Vector }

// These are in the lattice's units. A break reaches this far on each side of a crossing.
pub const line_width = 0.46
const break_reach = 0.36

// With handles of this share of its chord, a curve round a corner is a quarter of a circle.
const handle_share = 0.39

// A stretch of a line between two breaks. `from` and `to` are shares of the way round the line.
pub data Strand { path: Text, from: F64, to: F64 }

pub fn strands_of(line: Line, layout: Layout) -> List<Strand> {
  count = line.visits.size
  first_under = line.visits.find_where(visit => visit.move() == :under)
  first = first_under else 0
  var strands = List<Strand>(), path = "", begun: Int = first
  for index in first..(first + count) {
    (visit, next) = (line.visits[index % count], line.visits[(index + 1) % count])
    curve = curve_between(visit, next, layout)
    if path.is_empty() { path = "M{curve.start.svg()}" }
    path.add("C{curve.pull_start.svg()} {curve.pull_end.svg()} {curve.end.svg()}")
    if next.move() == :under {
      strands.push(Strand { path, from: F64(begun) / F64(count), to: F64(index + 1) / F64(count) })
      (path, begun) = ("", index + 1)
    }
  }

  // A line that crosses nothing is one closed strand.
  if first_under is none { strands.push(Strand { path: "{path}Z", from: 0.0, to: 1.0 }) }
  strands
}

// A cubic Bézier curve.
type Curve { start: Vector, pull_start: Vector, pull_end: Vector, end: Vector }

fn curve_between(visit: Visit, next: Visit, layout: Layout) -> Curve {
  (start, end) = (layout.place(position(visit)), layout.place(position(next)))
  chord = (end - start).length()
  var curve = Curve {
    start,
    pull_start: start + tangent(visit) * (chord * handle_share),
    pull_end: end - tangent(next) * (chord * handle_share),
    end,
  }

  // Crossings alternate, so at most one end goes under.
  kept = 1.0 - break_reach * layout.scale / chord
  if next.move() == :under { curve = curve.cut_at(kept) }
  if visit.move() == :under { curve = curve.reversed().cut_at(kept).reversed() }
  curve
}

// A line runs right through a crossing, but turns half a unit short of a gap.
fn position(visit: Visit) -> Vector {
  Vector.of(visit.step.to) + (along(visit.onward().heading) - along(visit.step.heading)) * 0.25
}

fn tangent(visit: Visit) -> Vector {
  sum = along(visit.step.heading) + along(visit.onward().heading)
  sum / sum.length()
}

fn along(heading: Heading) -> Vector { Vector { x: F64(heading.dx()), y: F64(heading.dy()) } }

fn Curve.reversed(self) -> Curve {
  Curve { start: @end, pull_start: @pull_end, pull_end: @pull_start, end: @start }
}

// The first part of the curve, by de Casteljau's method.
fn Curve.cut_at(self, share: F64) -> Curve {
  pull_start = @start.toward(@pull_start, share)
  between = @pull_start.toward(@pull_end, share)
  pull_end = pull_start.toward(between, share)
  beyond = between.toward(@pull_end.toward(@end, share), share)
  Curve { start: @start, pull_start, pull_end, end: pull_end.toward(beyond, share) }
}
