// The grid that every knot is drawn on, and the rule for over and under.
//
// The middle of the slate is (0, 0), and y grows downward. Chalk dots stand where x and y are both
// even. Lines run diagonally round the dots, and meet at the junctions, where just one is even.

pub data Point { x: Int, y: Int }

pub fn Point.is_junction(self) -> Bool { is_even(@x) != is_even(@y) }

// The two dots that a junction lies between.
pub fn Point.dots_beside(self) -> (Point, Point) {
  if is_even(@x) {
    (Point { x: @x, y: @y - 1 }, Point { x: @x, y: @y + 1 })
  } else {
    (Point { x: @x - 1, y: @y }, Point { x: @x + 1, y: @y })
  }
}

// The join that keeps the lines round a junction's two dots apart.
pub fn Point.fence(self) -> Join {
  if is_even(@x) { :level } else { :upright }
}

fn is_even(number: Int) -> Bool { number % 2 == 0 }

// How the four ends at a junction are paired. They either cross, or turn back on each side of a gap
// that lies level or stands upright.
pub type Join = crossed | level | upright

pub data Heading { is_east: Bool, is_south: Bool }

pub fn Heading.dx(self) -> Int {
  if @is_east { 1 } else { -1 }
}

pub fn Heading.dy(self) -> Int {
  if @is_south { 1 } else { -1 }
}

pub fn Heading.through(self, join: Join) -> Heading {
  match join {
    :crossed => self
    :level => Heading { ..self, is_south: not @is_south }
    :upright => Heading { ..self, is_east: not @is_east }
  }
}

// The shortest piece of a line, which leads from one junction to the next.
pub data Step { to: Point, heading: Heading }

pub fn Step.from(self) -> Point { Point { x: @to.x - @heading.dx(), y: @to.y - @heading.dy() } }

// The dot that this step goes round.
pub fn Step.dot(self) -> Point {
  if is_even(@to.x) { Point { x: @to.x, y: @from().y } } else { Point { x: @from().x, y: @to.y } }
}

// Whether the dot is on this step's right.
pub spec fn Step.is_clockwise(self) -> Bool {
  @heading.dx() * (@dot().y - @to.y) > @heading.dy() * (@dot().x - @to.x)
}

// The same piece of line, walked the other way.
pub fn Step.reversed(self) -> Step {
  heading = Heading { is_east: not @heading.is_east, is_south: not @heading.is_south }
  Step { to: @from(), heading }
}

pub spec fn are_same_piece(a: Step, b: Step) -> Bool {
  are_opposed = a.heading.is_east != b.heading.is_east and a.heading.is_south != b.heading.is_south
  a == b
    or (are_opposed and a.to.x - b.to.x == a.heading.dx() and a.to.y - b.to.y == a.heading.dy())
}

// Whether this step goes on top, if it ends at a crossing.
pub fn Step.is_over(self) -> Bool { (@heading.is_east == @heading.is_south) == is_even(@to.x) }

pub fn Step.next(self, join: Join) -> Step {
  claim result.from() == @to

  // A crossing swaps over and under, and a turn leaves them alone.
  claim (result.is_over() != @is_over()) == (join == :crossed)

  heading = @heading.through(join)
  Step { to: Point { x: @to.x + heading.dx(), y: @to.y + heading.dy() }, heading }
}

// The four pieces of line round a dot, clockwise from the one that ends above it.
pub fn steps_round(dot: Point) -> [Step; 4] {
  (x, y) = (dot.x, dot.y)
  [
    Step { to: Point { x, y: y - 1 }, heading: Heading { is_east: true, is_south: false } },
    Step { to: Point { x: x + 1, y }, heading: Heading { is_east: true, is_south: true } },
    Step { to: Point { x, y: y + 1 }, heading: Heading { is_east: false, is_south: true } },
    Step { to: Point { x: x - 1, y }, heading: Heading { is_east: false, is_south: false } },
  ]
}

// Of the two strands at a crossing, exactly one is on top, whichever way each is walked.
pub proof fn one_strand_is_on_top(a: Step, b: Step) {
  require a.to == b.to

  spec is_same_strand = a.heading.dx() * a.heading.dy() == b.heading.dx() * b.heading.dy()
  claim (a.is_over() == b.is_over()) == is_same_strand
}
