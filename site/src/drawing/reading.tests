// Reads a drawing back from the text of its paths, as an eye would, knowing nothing of the knot.
import ../rules/frame { Frame }
import ./layout { Layout }
import ./vector { Vector }

// The points at which a strand's curves begin and end.
pub data Traced { points: List<Vector>, is_closed: Bool }

pub fn Traced.tips(self) -> List<Vector> {
  if @is_closed { [] } else { [@points[0], @points[@points.size - 1]] }
}

pub fn read_strands(path: Str) -> List<Traced> {
  path.split('M').list()[1..].map(strand => Traced {
    points: strand.replace("Z", "").split('C').list().map(last_point),
    is_closed: strand.ends_with("Z"),
  })
}

fn last_point(curve: Str) -> Vector {
  (x, y) = (curve.split(' ').list().last() else "").cut(',')
  Vector { x: x.to_float() else panic("no x"), y: y?.to_float() else panic("no y") }
}

// Checks that every strand comes out from under one crossing, goes over exactly one, and dives
// under the next. Then follows the strands through their breaks, and returns how many lines they
// make.
pub fn count_woven_lines(path: Str, frame: Frame) -> Int {
  layout = Layout.of(frame)
  junctions = frame.junctions().map(at => layout.place_point(at))
  var overs = List<Int>(), ends = List<(Int, Int)>(), rings = 0
  for strand in read_strands(path) {
    passed = strand.points.filter_map(point => junction_near(point, junctions, 0.2))
    expect passed.size == if strand.is_closed { 0 } else { 1 }
    overs.append(passed)
    if strand.is_closed {
      rings += 1
      continue
    }

    tips = strand.tips()
    [from, to] = tips.filter_map(tip => junction_near(tip, junctions, 0.45 * layout.scale)) else {
      panic("a strand has a loose end")
    }

    ends.push((from, to))
  }

  // Two ends meet under each strand that goes over, and nowhere else.
  expect (ends.map(end => end.0) + ends.map(end => end.1)).sorted() == (overs + overs).sorted()
  rings + count_cycles(Map.of(ends, end => end))
}

fn junction_near(point: Vector, junctions: [Vector], distance: F64) -> Int? {
  junctions.find_where(junction => (junction - point).length() < distance).map(at => Int(at))
}

fn count_cycles(take onward: Map<Int, Int>) -> Int {
  var cycles = 0
  while onward.keys().first() is some(first) {
    var at = first
    while onward.swap_remove(at) is some(next) { at = next }
    cycles += 1
  }

  cycles
}
