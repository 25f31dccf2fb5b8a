// Turns a line into smooth strands, with a real break wherever it passes under another.
import ../rules/lattice { Heading }
import ../rules/line { Line, Visit }
import ../rules/stretch { Stretch, is_ring, is_unbroken, stretches_of, visit_at }
import ./layout { Layout }
import ./vector { Vector }

// These are in the lattice's units. A break reaches this far on each side of a crossing.
pub const line_width = 0.46
const break_reach = 0.36

// With handles of this share of its chord, a curve round a corner is a quarter of a circle.
const handle_share = 0.39

// The chalk for one stretch of a line. `from` and `to` are shares of the way round the line.
pub type Strand {
  pub readonly curves: List<Curve>,
  pub readonly is_closed: Bool,
  pub readonly from: F64,
  pub readonly to: F64,
}

// A cubic Bézier curve.
pub data Curve { start: Vector, pull_start: Vector, pull_end: Vector, end: Vector }

pub fn strands_of(line: Line, layout: Layout) -> List<Strand> {
  // The chalk is lifted between one stretch and the next, and nowhere else.
  spec stretches = stretches_of(line)
  claim result.size == stretches.size
  claim every i in 0..result.size { traces(result[i].curves, line, stretches[i], layout) }
  claim every strand in result { strand.is_closed == is_ring(line) }

  (count, is_closed) = (F64(line.visits.size), is_ring(line))
  stretches_of(line).map(stretch => Strand {
    curves: curves_along(line, stretch, layout),
    is_closed,
    from: F64(stretch.from) / count,
    to: F64(stretch.to) / count,
  })
}

// There's a curve for each step of the stretch, and each meets the next right at their visit.
pub spec fn traces(curves: [Curve], line: Line, stretch: Stretch, layout: Layout) -> Bool {
  curves.size == stretch.to - stretch.from and every i in 1..curves.size {
    spot = layout.place(position(visit_at(line, stretch.from + i)))
    identical(curves[i - 1].end, spot) and identical(curves[i].start, spot)
  }
}

// The strand as an SVG path writes it.
pub fn Strand.path(self) -> Text {
  var path = "M{@curves[0].start.svg()}"
  for curve in @curves {
    path.add("C{curve.pull_start.svg()} {curve.pull_end.svg()} {curve.end.svg()}")
  }

  if @is_closed { path.add("Z") }
  path
}

fn curves_along(line: Line, stretch: Stretch, layout: Layout) -> List<Curve> {
  claim if is_unbroken(line, stretch) { traces(result, line, stretch, layout) }

  var curves = List<Curve>()
  for index in stretch.from..stretch.to {
    curves.push(curve_between(visit_at(line, index), visit_at(line, index + 1), layout))
  }

  curves
}

fn curve_between(visit: Visit, next: Visit, layout: Layout) -> Curve {
  // A curve stops short only at an end that goes under.
  claim visit.move() == :under or identical(result.start, layout.place(position(visit)))
  claim next.move() == :under or identical(result.end, layout.place(position(next)))

  (start, end) = (layout.place(position(visit)), layout.place(position(next)))
  chord = (end - start).length()
  var curve = Curve {
    start,
    pull_start: start + tangent(visit) * (chord * handle_share),
    pull_end: end - tangent(next) * (chord * handle_share),
    end,
  }

  // Crossings alternate, so at most one end goes under.
  kept = 1.0 - break_reach * layout.scale / chord
  if next.move() == :under { curve = curve.cut_at(kept) }
  if visit.move() == :under { curve = curve.reversed().cut_at(kept).reversed() }
  curve
}

// A line runs right through a crossing, but turns half a unit short of a gap.
fn position(visit: Visit) -> Vector {
  Vector.of(visit.step.to) + (along(visit.onward().heading) - along(visit.step.heading)) * 0.25
}

fn tangent(visit: Visit) -> Vector {
  sum = along(visit.step.heading) + along(visit.onward().heading)
  sum / sum.length()
}

fn along(heading: Heading) -> Vector { Vector { x: F64(heading.dx()), y: F64(heading.dy()) } }

fn Curve.reversed(self) -> Curve {
  Curve { start: @end, pull_start: @pull_end, pull_end: @pull_start, end: @start }
}

// The first part of the curve, by de Casteljau's method.
fn Curve.cut_at(self, share: F64) -> Curve {
  pull_start = @start.toward(@pull_start, share)
  between = @pull_start.toward(@pull_end, share)
  pull_end = pull_start.toward(between, share)
  beyond = between.toward(@pull_end.toward(@end, share), share)
  Curve { start: @start, pull_start, pull_end, end: pull_end.toward(beyond, share) }
}
