import ../rules/dealer { deal }
import ../rules/lattice { Point }
import ../rules/samples { Tangle, across }
import ./reading { count_woven_lines, read_strands }
import ./vector { Vector }

test "what's drawn is woven, and has as many lines as the knot" (tangle: Tangle) {
  knot = tangle.knot()
  paths = Set.of(marks_of(knot).map(mark => mark.path))
  expect count_woven_lines(paths.keys().join(""), knot.frame) == Herd.of(knot).line_count()
}

// How the points near a junction lie from it, in tenths of the lattice's unit.
fn offsets(points: [Vector], at: Point, layout: Layout) -> Set<(Int, Int)> {
  Set.of(
    points
      .map(point => (point - layout.place_point(at)) * (10.0 / layout.scale))
      .filter(offset => offset.length() < 6.0)
      .map(
        offset => (offset.x.round().to_int_clamped(-6, 6), offset.y.round().to_int_clamped(-6, 6))
      )
  )
}

test "each junction is drawn as it's joined, and the strand that breaks is the one below" (
  tangle: Tangle,
) {
  (knot, layout) = (tangle.knot(), Layout.of(tangle.frame))
  marks = marks_of(knot)
  strands = read_strands(Set.of(marks.map(mark => mark.path)).keys().join(""))
  tips = strands.flat_map(strand => strand.tips())
  passed = strands.flat_map(strand => strand.points.filter(point => not strand.tips().has(point)))
  for at in knot.frame.junctions() {
    expected: List<(Int, Int)> = match knot.join_at(at) {
      :crossed => [(0, 0)]
      :level => [(0, -5), (0, 5)]
      :upright => [(-5, 0), (5, 0)]
    }

    expect offsets(passed, at, layout) == Set.of(expected)
  }

  unders =
    Herd.of(knot).lines().flat_map(line => line.visits.filter(visit => visit.move() == :under))
  expect tips.size == 2 * unders.size
  for visit in unders {
    spot = layout.place_point(visit.step.to)
    ahead = (spot - layout.place_point(visit.step.from())) / (layout.scale * 2.0.sqrt())
    near = tips.map(tip => tip - spot).filter(offset => offset.length() < 0.45 * layout.scale)
    [before, beyond] =
      near.map(offset => offset.dot(ahead)).sorted() else panic("a break has two tips")

    // Bare slate shows on each side of the strand that's on top.
    clearance = 0.7 * marks[0].width
    expect before < -clearance and beyond > clearance
  }
}

test "a fenced calf is a white ring round the middle of the slate" {
  calf = marks_of(Knot(:rug, :quarter_turn).bowed(across(0, 1)))[1]
  expect calf.chalk == :white
  corners = read_strands(calf.path).flat_map(strand => strand.points.map(point => point.svg()))
  expect corners == ["300.0,280.0", "320.0,300.0", "300.0,320.0", "280.0,300.0", "300.0,280.0"]
}

test "twins share a color, and other lines don't" {
  // A quarter turn pairs six of the plait's seven lines, and leaves the mother's by itself.
  chalks = marks_of(Knot(:rug, :quarter_turn)).map(mark => mark.chalk)
  expect chalks[..2] == [:ochre, :white] and chalks.has(:faint_white)
  expect Chalk.all.map(chalk => chalks.count(other => other == chalk)).filter(n => n > 0)
    == [1, 1, 1, 2, 2]
}

test "a finished knot is one path in both colors" {
  dealt = deal(:amulet, :mirror, 1)
  [outer, core] = marks_of(dealt.start.after(dealt.shortcut)) else panic("two marks")
  expect (outer.chalk, core.chalk) == (:ochre, :white)
  expect outer.path == core.path and core.width < outer.width
}
