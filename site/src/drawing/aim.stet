// Works out which junction a pointer, a swipe or an arrow key means.
import ../rules/frame { Frame }
import ../rules/knot { Direction, Stroke }
import ../rules/lattice { Point }
import ./layout { Layout }
import ./vector { Vector }

// A press that moves less than this many of the slate's units is a tap.
const shortest_swipe = 16.0

// A swipe touches the junctions within this many of the lattice's units.
const bow_reach = 0.6

// People follow through, so what they aimed at is a little before the middle of their swipe.
const aimed_share = 0.4

pub data Swipe { from: Vector, to: Vector }

pub fn Swipe.is_tap(self) -> Bool { (@to - @from).length() < shortest_swipe }

pub fn Swipe.direction(self) -> Direction {
  if (@to.x - @from.x).abs() >= (@to.y - @from.y).abs() { :across } else { :down }
}

// However many junctions a swipe touches, it's one stroke.
pub fn Swipe.stroke(self, frame: Frame) -> Stroke? {
  if @is_tap() { return none }
  layout = Layout.of(frame)
  touched = frame.junctions().filter(at => {
    @distance_to(layout.place_point(at)) <= bow_reach * layout.scale
  })

  at = try nearest(touched, @from.toward(@to, aimed_share), layout)
  Stroke { at, direction: @direction() }
}

fn Swipe.distance_to(self, spot: Vector) -> F64 {
  along = @to - @from
  share = ((spot - @from).dot(along) / along.dot(along)).clamp(0.0, 1.0)
  (@from.toward(@to, share) - spot).length()
}

pub fn junction_under(frame: Frame, spot: Vector) -> Point? {
  layout = Layout.of(frame)
  at = try nearest(frame.junctions(), spot, layout)
  if (layout.place_point(at) - spot).length() <= layout.scale { at } else { none }
}

fn nearest(junctions: [Point], spot: Vector, layout: Layout) -> Point? {
  junctions.min_by(at => (layout.place_point(at) - spot).length())
}

// The next junction in a direction, or the same one at the frame's edge. Rows are staggered, so a
// move up or down leans right and left by turns.
pub fn neighbor(frame: Frame, at: Point, dx: Int, dy: Int) -> Point {
  lean = if at.x % 2 == 0 { -1 } else { 1 }
  ahead = frame.junctions().filter(other => {
    (other.y - at.y) * dy > 0 or (other.y == at.y and (other.x - at.x) * dx > 0)
  })

  ahead.min_by(
    other => (
      (other.y - at.y).abs() + (other.x - at.x).abs(),
      (other.y - at.y).abs(),
      other.x * lean,
    )
  ) else at
}
