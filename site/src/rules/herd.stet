// Sorts a knot into the mother's line, the calf's line and the strays.
import ./frame { Frame }
import ./knot { Knot }
import ./lattice { Heading, Point, Step }
import ./line { Line }

// The mother's line is whichever one runs over the top of the frame.
pub fn mother_step(frame: Frame) -> Step { step_over(Point { x: 0, y: 1 - frame.reach() }) }

// The calf's line is whichever one runs over the middle dot.
pub const calf_step = step_over(Point { x: 0, y: 0 })

fn step_over(dot: Point) -> Step {
  Step { to: Point { x: dot.x, y: dot.y - 1 }, heading: Heading { is_east: true, is_south: false } }
}

// `calf` is none once the calf shares its mother's line.
pub data Herd { mother: Line, calf: Line?, strays: List<Line> }

pub fn Herd.line_count(self) -> Int {
  @strays.size + (if @calf is none { 1 } else { 2 })
}

pub fn Herd.lines(self) -> List<Line> {
  var lines: List<Line> = [@mother]
  if @calf is some(calf) { lines.push(calf) }
  lines + @strays
}

pub fn Herd.of(knot: Knot) -> Herd {
  claim terminates
  claim follows(result.mother, knot) and result.mother.takes(mother_step(knot.frame))
  claim if result.calf is some(calf) { follows(calf, knot) and calf.takes(calf_step) }
  claim every stray in result.strays { follows(stray, knot) }
  claim (result.calf is none) == result.mother.has(calf_step)
  claim if result.calf is none {
    result.strays.is_empty() == every step in knot.frame.steps() { result.mother.has(step) }
  }

  claim if result.line_count() == 1 { fills(result.mother, knot.frame) }

  mother = Line(knot, mother_step(knot.frame))
  calf: Line? = if mother.has(calf_step) { none } else { Line(knot, calf_step) }

  var seen = Set<Step>(), strays = List<Line>()
  mark(edit seen, mother)
  if calf is some(line) { mark(edit seen, line) }
  steps = knot.frame.steps()
  for done, step in steps {
    invariant if calf is none {
      strays.is_empty() == every earlier in steps[..done] { mother.has(earlier) }
    }

    invariant if calf is none and strays.is_empty() {
      every other: Step { seen.has(other) == mother.takes(other) }
    }

    if seen.has(step) or seen.has(step.reversed()) { continue }
    stray = Line(knot, step)
    mark(edit seen, stray)
    strays.push(stray)
  }

  Herd { mother, calf, strays }
}

// The line stays in the knot's frame, and takes each junction as the knot has it joined.
pub spec fn follows(line: Line, knot: Knot) -> Bool {
  every visit in line.visits {
    knot.frame.has_piece(visit.step) and visit.join == knot.join_at(visit.step.to)
  }
}

pub spec fn fills(line: Line, frame: Frame) -> Bool {
  every step: Step {
    if frame.has_piece(step) { line.runs_along(step) }
  }
}

fn mark(edit seen: Set<Step>, line: Line) {
  claim every step: Step { seen.has(step) == ((old seen).has(step) or line.takes(step)) }

  for visit in line.visits { seen.add(visit.step) }
}

pub fn is_one_line(knot: Knot) -> Bool {
  // The mother's line takes in the calf's, and every other piece of the frame.
  spec mother = Herd.of(knot).mother
  claim result == (mother.has(calf_step) and every step in knot.frame.steps() { mother.has(step) })
  claim if result { fills(mother, knot.frame) }

  Herd.of(knot).line_count() == 1
}

// Roughly how many strokes a knot still needs. The count of lines is a worse guide, since a good
// stroke may turn two lines into two twins, or only mend a gap across a mirror.
pub fn work_left(knot: Knot) -> Int {
  families = Set.of(Herd.of(knot).lines().map(line => line.family(knot.symmetry)))
  families.size - 1 + knot.gaps_across_mirrors().size
}
