// The ways in which a knot repeats itself.
import ./lattice { Join, Point }

pub table Symmetry | title: Str     | copies: Int {
  mirror           | "One mirror"   | 2
  mirrors          | "Two mirrors"  | 4
  half_turn        | "Half turn"    | 2
  quarter_turn     | "Quarter turn" | 4
}

// Where the symmetry carries a point, including the point itself. There may be repeats.
fn Symmetry.images(self, at: Point) -> [Point; 4] {
  (x, y) = (at.x, at.y)
  opposite = Point { x: -x, y: -y }
  match self {
    :mirror => [at, Point { x: -x, y }, at, at]
    :mirrors => [at, Point { x: -x, y }, opposite, Point { x, y: -y }]
    :half_turn => [at, opposite, at, at]
    :quarter_turn => [at, Point { x: -y, y: x }, opposite, Point { x: y, y: -x }]
  }
}

// A point and its twins, once each.
pub fn Symmetry.twins(self, at: Point) -> List<Point> {
  claim every other: Point { result.has(other) == @are_twins(at, other) }

  var twins = List<Point>()
  for image in @images(at) {
    if not twins.has(image) { twins.push(image) }
  }

  twins
}

pub spec fn Symmetry.are_twins(self, a: Point, b: Point) -> Bool {
  is_opposite = b.x == -a.x and b.y == -a.y
  is_quarter_away = (b.x == -a.y and b.y == a.x) or (b.x == a.y and b.y == -a.x)
  match self {
    :mirror => b.x.abs() == a.x.abs() and b.y == a.y
    :mirrors => b.x.abs() == a.x.abs() and b.y.abs() == a.y.abs()
    :half_turn => b == a or is_opposite
    :quarter_turn => b == a or is_opposite or is_quarter_away
  }
}

pub fn Symmetry.is_on_mirror(self, at: Point) -> Bool {
  match self {
    :mirror => at.x == 0
    :mirrors => at.x == 0 or at.y == 0
    :half_turn | :quarter_turn => false
  }
}

// The one twin that stands for them all.
pub fn Symmetry.eldest(self, at: Point) -> Point {
  (x, y) = (at.x, at.y)
  match self {
    :mirror => Point { x: x.abs(), y }
    :mirrors => Point { x: x.abs(), y: y.abs() }
    :half_turn => if y > 0 or (y == 0 and x > 0) { at } else { Point { x: -x, y: -y } }
    :quarter_turn if x != 0 and (y == 0 or (x > 0) == (y > 0)) => Point { x: x.abs(), y: y.abs() }
    :quarter_turn => Point { x: y.abs(), y: x.abs() }
  }
}

pub proof fn twins_share_their_eldest(symmetry: Symmetry, a: Point, b: Point) {
  claim (symmetry.eldest(a) == symmetry.eldest(b)) == symmetry.are_twins(a, b)
}

// What a join at one junction looks like at its twin. A quarter turn stands a level gap upright.
pub fn carry(join: Join, from: Point, to: Point) -> Join {
  if from.fence() == to.fence() { return join }
  match join {
    :crossed => :crossed
    :level => :upright
    :upright => :level
  }
}
