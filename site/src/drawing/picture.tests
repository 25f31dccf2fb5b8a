import ../rules/dealer { deal }
import ../rules/samples { Tangle, across }
import ./reading { count_woven_lines, read_strands }

test "what's drawn is woven, and has as many lines as the knot" (tangle: Tangle) {
  knot = tangle.knot()
  paths = Set.of(marks_of(knot).map(mark => mark.path))
  expect count_woven_lines(paths.keys().join(""), knot.frame) == Herd.of(knot).line_count()
}

test "a fenced calf is a white ring round the middle of the slate" {
  calf = marks_of(Knot(:rug, :quarter_turn).bowed(across(0, 1)))[1]
  expect calf.chalk == :white
  corners = read_strands(calf.path).flat_map(strand => strand.points.map(point => point.svg()))
  expect corners == ["300.0,280.0", "320.0,300.0", "300.0,320.0", "280.0,300.0", "300.0,280.0"]
}

test "twins share a color, and other lines don't" {
  // A quarter turn pairs six of the plait's seven lines, and leaves the mother's by itself.
  chalks = marks_of(Knot(:rug, :quarter_turn)).map(mark => mark.chalk)
  expect chalks[..2] == [:ochre, :white] and chalks.has(:faint_white)
  expect Chalk.all.map(chalk => chalks.count(other => other == chalk)).filter(n => n > 0)
    == [1, 1, 1, 2, 2]
}

test "a finished knot is one path in both colors" {
  dealt = deal(:amulet, :mirror, 1)
  [outer, core] = marks_of(dealt.start.after(dealt.shortcut)) else panic("two marks")
  expect (outer.chalk, core.chalk) == (:ochre, :white)
  expect outer.path == core.path and core.width < outer.width
}
