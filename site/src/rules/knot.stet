// A symmetrical knot, and what a stroke of the bow does to it.
import ./frame { Frame }
import ./lattice { Join, Point, Step }
import ./symmetry { Symmetry, carry }

// The two ways to draw the bow, and the gap that each one opens.
pub table Direction | gap: Join {
  across            | :level
  down              | :upright
}

pub data Stroke { at: Point, direction: Direction }

// The bow opens a gap along its path. If that gap is there already, it crosses the lines again.
pub fn rejoined(join: Join, direction: Direction) -> Join {
  claim result != join

  if join == direction.gap { :crossed } else { direction.gap }
}

// Twins share one entry in `gaps`, under the eldest of them, so a knot can't lose its symmetry. A
// junction that has no entry is crossed.
pub type Knot {
  pub readonly frame: Frame,
  pub readonly symmetry: Symmetry,
  gaps: Map<Point, Join> = Map(),
}

// A plain plait, in which every junction is crossed.
pub fn Knot.new(frame: Frame, symmetry: Symmetry) -> Knot {
  claim result.frame == frame and result.symmetry == symmetry
  claim every at: Point { (result.join_at(at) == :crossed) == frame.can_bow(at) }

  Knot { frame, symmetry }
}

pub fn Knot.join_at(self, at: Point) -> Join {
  if not @frame.can_bow(at) { return at.fence() }
  eldest = @symmetry.eldest(at)
  carry(@gaps.get(eldest) else :crossed, from: eldest, to: at)
}

pub fn Knot.step_after(self, step: Step) -> Step { step.next(@join_at(step.to)) }

// A stroke that misses the knot changes nothing.
pub fn Knot.bowed(take self, stroke: Stroke) -> Knot {
  claim result.frame == @frame and result.symmetry == @symmetry
  claim if @frame.can_bow(stroke.at) {
    result.join_at(stroke.at) == rejoined(@join_at(stroke.at), stroke.direction)
  }

  claim every at: Point { result.join_at(at) == @struck(@join_at(at), at, stroke) }

  var knot = self
  if not @frame.can_bow(stroke.at) { return knot }
  eldest = @symmetry.eldest(stroke.at)
  match carry(rejoined(@join_at(stroke.at), stroke.direction), from: stroke.at, to: eldest) {
    :crossed => _ = knot.gaps.swap_remove(eldest)
    gap => knot.gaps[eldest] = gap
  }

  knot
}

pub fn Knot.after(self, strokes: [Stroke]) -> Knot {
  claim result.frame == @frame and result.symmetry == @symmetry
  claim every at: Point { result.join_at(at) == @join_after(strokes, at) }

  var knot = self
  for stroke in strokes { knot = knot.bowed(stroke) }
  knot
}

// Follows one junction through some strokes, in order, with no regard to how a knot stores its
// gaps.
pub spec fn Knot.join_after(self, strokes: [Stroke], at: Point) -> Join {
  last = strokes.last() else return @join_at(at)
  @struck(@join_after(strokes[..strokes.size - 1], at), at, last)
}

// What a stroke does to the join at a junction. It's felt at each twin, and at a twin that's a
// quarter turn away, the bow goes the other way.
pub spec fn Knot.struck(self, join: Join, at: Point, stroke: Stroke) -> Join {
  is_felt = @frame.can_bow(stroke.at) and @frame.can_bow(at) and @symmetry.are_twins(stroke.at, at)
  is_turned = at.x.abs() != stroke.at.x.abs()
  gap: Join = if (stroke.direction == :across) != is_turned { :level } else { :upright }
  if not is_felt { join } else if join == gap { :crossed } else { gap }
}

// Every stroke that can be made, counting twins once.
pub fn Knot.strokes(self) -> List<Stroke> {
  @frame.junctions()
    .filter(at => @symmetry.eldest(at) == at)
    .flat_map(at => Direction.all.map(direction => Stroke { at, direction }))
}

// A single line can cut straight through a mirror only twice, and it does both at the rim. So a
// knot can't be one line while any of these gaps is left.
pub fn Knot.gaps_across_mirrors(self) -> List<Point> {
  @frame.junctions().filter(at => @symmetry.is_on_mirror(at) and @join_at(at) == at.fence())
}

// A stroke rejoins its junction and all of that one's twins, and no others.
pub proof fn just_the_twins_change(knot: Knot, stroke: Stroke, at: Point) {
  require knot.frame.can_bow(stroke.at) and knot.frame.can_bow(at)
  claim (knot.bowed(stroke).join_at(at) != knot.join_at(at))
    == knot.symmetry.are_twins(stroke.at, at)

  symmetry.twins_share_their_eldest(knot.symmetry, stroke.at, at)
}
