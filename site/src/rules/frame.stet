// The outlines that a knot can fill.
import ./lattice { Point, Step, are_same_piece }

// In a plan, `o` is a dot, and `c` is a dot of the pen in which the calf's line starts. A `.` is
// outside the frame, and a space is a window in it.
//
// Every plan has a dot at its very middle. A single line with a half turn's symmetry has to wind
// round the middle an odd number of times, and round a hole it could only wind an even number.
const amulet_plan: List<Text> = [
  "ooooo",
  "ooooo",
  "oocoo",
  "ooooo",
  "ooooo",
]

const rug_plan: List<Text> = [
  "ooooooo",
  "ooooooo",
  "ooocooo",
  "oocccoo",
  "ooocooo",
  "ooooooo",
  "ooooooo",
]

const winds_plan: List<Text> = [
  "...ooo...",
  "...ooo...",
  "..ooooo..",
  "oooocoooo",
  "ooocccooo",
  "oooocoooo",
  "..ooooo..",
  "...ooo...",
  "...ooo...",
]

const corral_plan: List<Text> = [
  "ooooooooo",
  "ooooooooo",
  "oo  o  oo",
  "oo ccc oo",
  "ooocccooo",
  "oo ccc oo",
  "oo  o  oo",
  "ooooooooo",
  "ooooooooo",
]

const roof_plan: List<Text> = [
  "...ooooo...",
  ".ooooooooo.",
  ".ooooooooo.",
  "ooo  o  ooo",
  "ooo ccc ooo",
  "oooocccoooo",
  "ooo ccc ooo",
  "ooo  o  ooo",
  ".ooooooooo.",
  ".ooooooooo.",
  "...ooooo...",
]

// `stray_sets` is about how many sets of twin strays a starting knot has, and so how hard it is.
pub table Frame | title: Str   | plan: [Text] | stray_sets: Int {
  amulet        | "Amulet"     | amulet_plan  | 0
  rug           | "Felt rug"   | rug_plan     | 1
  winds         | "Four winds" | winds_plan   | 2
  corral        | "Corral"     | corral_plan  | 2
  roof          | "Roof ring"  | roof_plan    | 3
}

// Only the proof that a line closes uses this, so raise it if a larger frame is added.
pub const max_reach = 11

// How far the outermost junctions are from the middle.
pub fn Frame.reach(self) -> Int {
  claim result % 2 == 1 and result <= max_reach

  @plan.size
}

fn Frame.mark_at(self, dot: Point) -> u8? {
  reach = @reach()
  if not (-reach < dot.x < reach and -reach < dot.y < reach) { return none }
  @plan[(dot.y + reach) / 2][(dot.x + reach) / 2]
}

pub fn Frame.has_dot(self, dot: Point) -> Bool { @mark_at(dot) is some('o' | 'c') }
pub fn Frame.is_in_pen(self, dot: Point) -> Bool { @mark_at(dot) is some('c') }

// A junction can be bowed if it has a dot on both sides. The others are on the frame's edge.
pub fn Frame.can_bow(self, at: Point) -> Bool {
  reach = @reach()
  if not (-reach < at.x < reach and -reach < at.y < reach and at.is_junction()) { return false }
  (first, second) = at.dots_beside()
  @has_dot(first) and @has_dot(second)
}

// Whether a junction is on the outer edge, as opposed to the edge of a window.
pub fn Frame.is_on_rim(self, at: Point) -> Bool {
  (first, second) = at.dots_beside()
  [first, second].any(dot => @mark_at(dot) is none | some('.'))
}

pub fn Frame.is_on_pen_fence(self, at: Point) -> Bool {
  (first, second) = at.dots_beside()
  @is_in_pen(first) != @is_in_pen(second)
}

pub fn Frame.dots(self) -> List<Point> {
  claim every at: Point {
    result.has(at) == (at.x % 2 == 0 and at.y % 2 == 0 and @has_dot(at))
  }

  @points(spacing: 2).filter(dot => @has_dot(dot))
}

// Every piece of line in the frame, in one of its two directions.
pub fn Frame.steps(self) -> List<Step> {
  claim every step in result { @has_piece(step) }
  claim every step: Step {
    if @has_piece(step) { result.has(step) != result.has(step.reversed()) }
  }

  claim every step: Step {
    if @has_piece(step) {
      any listed in result { are_same_piece(listed, step) }
    }
  }

  dots = @dots()
  steps = dots.flat_map(lattice.steps_round)
  prove every step in steps { step.is_clockwise() }
  prove every step: Step {
    if @has_piece(step) { steps.has(step) != steps.has(step.reversed()) }
  } by {
    prove dots.has(step.dot())
    spec round = lattice.steps_round(step.dot())
    prove every i in 0..4 { steps.has(round[i]) }
  }

  steps
}

// A piece of line belongs to the frame if it leads to a junction, round one of the frame's dots.
pub fn Frame.has_piece(self, step: Step) -> Bool {
  (to, reach) = (step.to, @reach())
  -reach <= to.x <= reach and -reach <= to.y <= reach and to.is_junction() and @has_dot(step.dot())
}

// The junctions that can be bowed, in reading order.
pub fn Frame.junctions(self) -> List<Point> {
  claim every at: Point { result.has(at) == @can_bow(at) }

  @points(spacing: 1).filter(point => @can_bow(point))
}

fn Frame.points(self, spacing: Int) -> List<Point> {
  require spacing == 1 or spacing == 2
  claim every at: Point { result.has(at) == is_on_grid(at, @reach(), spacing) }

  reach = @reach()
  var points = List<Point>(), y = 1 - reach
  while y < reach {
    invariant y > -reach and (spacing == 1 or y % 2 == 0)
    invariant every at: Point {
      points.has(at) == (is_on_grid(at, reach, spacing) and at.y < y)
    }

    var x = 1 - reach
    while x < reach {
      invariant x > -reach and (spacing == 1 or x % 2 == 0)
      invariant every at: Point {
        points.has(at)
          == (is_on_grid(at, reach, spacing) and (at.y < y or (at.y == y and at.x < x)))
      }

      points.push(Point { x, y })
      x += spacing
    }

    y += spacing
  }

  points
}

spec fn is_on_grid(at: Point, reach: Int, spacing: Int) -> Bool {
  at.x.abs() < reach and at.y.abs() < reach and (spacing == 1 or (at.x % 2 == 0 and at.y % 2 == 0))
}
