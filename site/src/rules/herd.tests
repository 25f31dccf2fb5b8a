import ./samples { Pick, Tangle, across }

// A plain plait of n by n dots is made of n lines.
expect Herd.of(Knot(:amulet, :mirror)).line_count() == 5
expect Herd.of(Knot(:rug, :mirror)).line_count() == 7

test "fencing the middle dot leaves the calf a ring of four steps" {
  herd = Herd.of(Knot(:rug, :quarter_turn).bowed(across(0, 1)))
  expect herd.calf?.visits.size == 4
}

// A slow model that follows no line. It labels every piece, and merges the labels of the
// pieces that are tied together at a junction.
fn count_by_labels(knot: Knot) -> Int {
  steps = knot.frame.steps()
  var ties = Map<(Point, Bool), List<Int>>()
  for piece, step in steps {
    for (at, other) in [(step.to, step.from()), (step.from(), step.to)] {
      side = match knot.join_at(at) {
        :level => other.y < at.y
        :upright => other.x < at.x
        :crossed => (other.x < at.x) == (other.y < at.y)
      }

      ties.get_or_insert((at, side), []).push(piece)
    }
  }

  var labels = List.filled_by(steps.size, piece => Int(piece))
  for _, pair in ties {
    (kept, lost) = (labels[pair[0]], labels[pair[1]])
    for edit label in labels {
      if label == lost { label = kept }
    }
  }

  Set.of(labels).size
}

test "the count matches a slow model" (tangle: Tangle) {
  expect Herd.of(tangle.knot()).line_count() == count_by_labels(tangle.knot())
}

test "every piece of the frame is in exactly one line" (tangle: Tangle) {
  lines = Herd.of(tangle.knot()).lines()
  walked = Set.of(lines.flat_map(line => line.visits.map(visit => visit.step)))
  steps = tangle.frame.steps()
  expect lines.sum(line => line.visits.size) == steps.size
  expect steps.all(step => walked.has(step) != walked.has(step.reversed()))
}

test "every crossing is passed once over and once under" (tangle: Tangle) {
  knot = tangle.knot()
  visits = Herd.of(knot).lines().flat_map(line => line.visits)
  crossings = knot.frame.junctions().filter(at => knot.join_at(at) == :crossed)
  for move in [line.Move.over, line.Move.under] {
    places = visits.filter(visit => visit.move() == move).map(visit => visit.step.to)
    expect places.sorted_by(at => (at.y, at.x)) == crossings
  }
}

test "a gap across a mirror always keeps lines apart" (frame: Frame, picks: List<Pick>) {
  knot = Tangle { frame, symmetry: each(:mirror, :mirrors), picks }.knot()

  // Two strands cut through the upright mirror at each such gap, and so do two at the rim. No line
  // has more than two of them.
  gaps = knot.gaps_across_mirrors().count(at => at.x == 0)
  expect Herd.of(knot).line_count() > gaps
}
