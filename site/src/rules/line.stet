// One closed line of a knot, and the proof that it goes over and under by turns.
import ./knot { Knot }
import ./lattice { Join, Point, Step }
import ./symmetry { Symmetry }

// What a line does at a junction.
pub type Move = over | under | turn

// A line's visit to a junction: how it arrives, and the join that it finds there.
pub data Visit { step: Step, join: Join }

pub fn Visit.move(self) -> Move {
  if @join != :crossed { :turn } else if @step.is_over() { :over } else { :under }
}

pub fn Visit.onward(self) -> Step { @step.next(@join) }

// Each visit leads to the next, and the last leads back to the first.
pub type Line { pub readonly visits: List<Visit> }
  claim @visits.size > 0
  claim every i in 1..@visits.size { leads_to(@visits[i - 1], @visits[i].step) }
  claim leads_to(@visits[@visits.size - 1], @visits[0].step)

spec fn leads_to(visit: Visit, step: Step) -> Bool {
  step.heading == visit.step.heading.through(visit.join)
    and step.to.x == visit.step.to.x + step.heading.dx()
    and step.to.y == visit.step.to.y + step.heading.dy()
}

// Follows a knot from one step until it comes back there.
pub fn Line.new(knot: Knot, first: Step) -> Line {
  claim result.visits[0].step == first
  claim every visit in result.visits { visit.join == knot.join_at(visit.step.to) }

  var visits = List<Visit>(), step = first
  loop {
    visit = Visit { step, join: knot.join_at(step.to) }
    visits.push(visit)
    step = visit.onward()
    if step == first { return Line { visits } }
  }
}

pub fn Line.takes(self, step: Step) -> Bool { @visits.any(visit => visit.step == step) }

// Whether the line runs along this step, in either direction.
pub fn Line.has(self, step: Step) -> Bool { @takes(step) or @takes(step.reversed()) }

// A name that a line shares with its twins, and with no other line of the knot.
pub fn Line.family(self, symmetry: Symmetry) -> (Int, Int) {
  names = @visits.map(visit => {
    // The sum of a piece's two ends is the same whichever way it's walked.
    (from, to) = (visit.step.from(), visit.step.to)
    eldest = symmetry.eldest(Point { x: from.x + to.x, y: from.y + to.y })
    (eldest.x, eldest.y)
  })

  names.min() else panic("a line is never empty")
}

spec fn Line.only_turns(self, from: Int, to: Int) -> Bool {
  every i in from..to { 0 <= i < @visits.size and @visits[i].move() == :turn }
}

// Take any crossing on a line, and the next one along it. The line is over at one of them and under
// at the other. That goes for its last crossing and its first too, where the line closes.
pub proof fn crossings_alternate(line: Line, earlier: Int, later: Int) {
  require 0 <= earlier < later < line.visits.size
  require line.visits[earlier].move() != :turn and line.visits[later].move() != :turn
  require line.only_turns(earlier + 1, later)
    or (line.only_turns(later + 1, line.visits.size) and line.only_turns(0, earlier))
  claim line.visits[earlier].move() != line.visits[later].move()

  last = line.visits.size - 1
  if line.only_turns(earlier + 1, later) {
    turns_keep_the_layer(line, earlier + 1, later)
  } else {
    turns_keep_the_layer(line, 0, earlier)
    if later < last { turns_keep_the_layer(line, later + 1, last) }
  }
}

proof fn turns_keep_the_layer(line: Line, from: Int, to: Int) {
  require 0 <= from <= to < line.visits.size and line.only_turns(from, to)
  claim line.visits[from].step.is_over() == line.visits[to].step.is_over()

  if from < to { turns_keep_the_layer(line, from, to - 1) }
}
