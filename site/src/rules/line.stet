// One closed line of a knot, and the proof that it goes over and under by turns.
import ./frame { max_reach }
import ./knot { Knot }
import ./lattice { Join, Point, Step, are_same_piece }
import ./symmetry { Symmetry }

// What a line does at a junction.
pub type Move = over | under | turn

// A line's visit to a junction: how it arrives, and the join that it finds there.
pub data Visit { step: Step, join: Join }

pub fn Visit.move(self) -> Move {
  // Otherwise a crossing could pass for a turn, and be let off alternating.
  claim (result == :turn) == (@join != :crossed)

  if @join != :crossed { :turn } else if @step.is_over() { :over } else { :under }
}

pub fn Visit.onward(self) -> Step { @step.next(@join) }

// Each visit leads to the next, and the last leads back to the first.
pub type Line { pub readonly visits: List<Visit> }
  claim @visits.size > 0
  claim every i in 1..@visits.size { leads_to(@visits[i - 1], @visits[i].step) }
  claim leads_to(@visits[@visits.size - 1], @visits[0].step)

spec fn leads_to(visit: Visit, step: Step) -> Bool {
  step.heading == visit.step.heading.through(visit.join)
    and step.to.x == visit.step.to.x + step.heading.dx()
    and step.to.y == visit.step.to.y + step.heading.dy()
}

// Follows a knot from one step until it comes back there.
pub fn Line.new(knot: Knot, first: Step) -> Line {
  require knot.frame.has_piece(first)
  claim terminates
  claim never panics
  claim result.visits[0].step == first
  claim every visit in result.visits { knot.frame.has_piece(visit.step) }
  claim result.visits.all_distinct(visit => visit.step)
  claim every visit in result.visits { visit.join == knot.join_at(visit.step.to) }

  // No two steps lead to the same one, so the first to come round again is the one it began with.
  // There are only so many steps in a frame, so that has to happen.
  var visits = List<Visit>(), step = first
  loop {
    invariant knot.frame.has_piece(step)
    invariant every visit in visits { knot.frame.has_piece(visit.step) and visit.step != step }
    invariant every visit in visits { visit.join == knot.join_at(visit.step.to) }
    invariant every i in 1..visits.size { leads_to(visits[i - 1], visits[i].step) }
    invariant if visits.size == 0 {
      step == first
    } else {
      visits[0].step == first and leads_to(visits[visits.size - 1], step)
    }

    invariant visits.all_distinct(visit => visit.step)
    invariant visits.size <= step_count
    decreases step_count - visits.size

    visit = Visit { step, join: knot.join_at(step.to) }
    visits.push(visit)
    proof pigeonhole_in_range(visits, other => serial_number(other.step), 0, step_count)
    step = visit.onward()
    if step == first { return Line { visits } }
  }
}

// Every step of the largest frame has a number of its own, which is less than `step_count`.
const side = 2 * max_reach + 1
const step_count = 4 * side * side

spec fn serial_number(step: Step) -> Int {
  junction = (step.to.y + max_reach) * side + step.to.x + max_reach
  4 * junction
    + (if step.heading.is_east { 2 } else { 0 })
    + (if step.heading.is_south { 1 } else { 0 })
}

pub fn Line.takes(self, step: Step) -> Bool { @visits.any(visit => visit.step == step) }

// Whether the line runs along this step, in either direction.
pub fn Line.has(self, step: Step) -> Bool {
  claim result == @runs_along(step)

  @takes(step) or @takes(step.reversed())
}

pub spec fn Line.runs_along(self, step: Step) -> Bool {
  any visit in @visits { are_same_piece(visit.step, step) }
}

// A name that a line shares with its twins, and with no other line of the knot.
pub fn Line.family(self, symmetry: Symmetry) -> (Int, Int) {
  names = @visits.map(visit => {
    // The sum of a piece's two ends is the same whichever way it's walked.
    (from, to) = (visit.step.from(), visit.step.to)
    eldest = symmetry.eldest(Point { x: from.x + to.x, y: from.y + to.y })
    (eldest.x, eldest.y)
  })

  names.min() else panic("a line is never empty")
}

spec fn Line.only_turns(self, from: Int, to: Int) -> Bool {
  every i in from..to { 0 <= i < @visits.size and @visits[i].move() == :turn }
}

// Take any crossing on a line, and the next one along it. The line is over at one of them and under
// at the other. That goes for its last crossing and its first too, where the line closes.
pub proof fn crossings_alternate(line: Line, earlier: Int, later: Int) {
  require 0 <= earlier < later < line.visits.size
  require line.visits[earlier].move() != :turn and line.visits[later].move() != :turn
  require line.only_turns(earlier + 1, later)
    or (line.only_turns(later + 1, line.visits.size) and line.only_turns(0, earlier))
  claim line.visits[earlier].move() != line.visits[later].move()

  last = line.visits.size - 1
  if line.only_turns(earlier + 1, later) {
    turns_keep_the_layer(line, earlier + 1, later)
  } else {
    turns_keep_the_layer(line, 0, earlier)
    if later < last { turns_keep_the_layer(line, later + 1, last) }
  }
}

proof fn turns_keep_the_layer(line: Line, from: Int, to: Int) {
  require 0 <= from <= to < line.visits.size and line.only_turns(from, to)
  claim line.visits[from].step.is_over() == line.visits[to].step.is_over()

  if from < to { turns_keep_the_layer(line, from, to - 1) }
}
