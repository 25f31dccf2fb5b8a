// Where the drawing of a line has to break, which is wherever it goes under and nowhere else.
import ./line { Line, Move, Visit }

// Part of a line, from one of its visits to a later one. The last stretch runs on past the place
// where the line closes, so `to` may count into a second lap.
pub data Stretch { from: Int, to: Int }

pub fn visit_at(line: Line, index: Int) -> Visit {
  require 0 <= index < 2 * line.visits.size
  claim line.visits.get(index) == result or line.visits.get(index - line.visits.size) == result

  line.visits[if index < line.visits.size { index } else { index - line.visits.size }]
}

pub spec fn move_at(line: Line, index: Int) -> Move? {
  (line.visits.get(index) else try line.visits.get(index - line.visits.size)).move()
}

// Whether a line never goes under.
pub fn is_ring(line: Line) -> Bool { line.visits.all(visit => visit.move() != :under) }

pub spec fn is_unbroken(line: Line, stretch: Stretch) -> Bool {
  0 <= stretch.from < line.visits.size
    and stretch.from < stretch.to <= stretch.from + line.visits.size
    and every i in (stretch.from + 1)..stretch.to { move_at(line, i) != :under }
}

pub spec fn dives_at_both_ends(line: Line, stretch: Stretch) -> Bool {
  move_at(line, stretch.from) == :under and move_at(line, stretch.to) == :under
}

// Cuts a line at each visit that goes under. A ring is left as one stretch.
pub fn stretches_of(line: Line) -> List<Stretch> {
  // They follow one another just once round the line.
  claim result.size > 0 and result[result.size - 1].to == result[0].from + line.visits.size
  claim every i in 1..result.size { result[i].from == result[i - 1].to }

  // The line goes under at their ends, and nowhere in between.
  claim every stretch in result { is_unbroken(line, stretch) }
  claim if is_ring(line) {
    result.size == 1
  } else {
    every stretch in result { dives_at_both_ends(line, stretch) }
  }

  first: Int = line.visits.find_where(visit => visit.move() == :under) else 0
  last = first + line.visits.size
  var stretches = List<Stretch>(), from = first
  for to in (first + 1)..line.visits.size {
    invariant first <= from < to and every i in (from + 1)..to { move_at(line, i) != :under }

    if line.visits[to].move() == :under {
      stretches.push(Stretch { from, to })
      from = to
    }
  }

  stretches.push(Stretch { from, to: last })
  stretches
}

// Between two breaks, a line goes over just one crossing.
pub proof fn one_over_between_breaks(line: Line, stretch: Stretch) {
  require is_unbroken(line, stretch) and dives_at_both_ends(line, stretch)
  claim overs(line, stretch.from + 1, stretch.to) == 1

  rises_once(line, stretch, stretch.to)
}

pub spec fn overs(line: Line, from: Int, to: Int) -> Int {
  range_list(from, to).count(i => move_at(line, i) == :over)
}

// After a break, a line is ready to go over until it has, and then it's ready to go under.
proof fn rises_once(line: Line, stretch: Stretch, to: Int) {
  require is_unbroken(line, stretch) and move_at(line, stretch.from) == :under
  require stretch.from < to <= stretch.to
  claim overs(line, stretch.from + 1, to) == if visit_at(line, to).step.is_over() { 0 } else { 1 }

  if to > stretch.from + 1 { rises_once(line, stretch, to - 1) }
}
