import ../rules/samples { across, down }

// On the felt rug a unit is 40 long, so the junction (1, -2) is at (340, 220).
fn swiped(from: (F64, F64), to: (F64, F64)) -> Stroke? {
  Swipe { from: Vector { x: from.0, y: from.1 }, to: Vector { x: to.0, y: to.1 } }.stroke(:rug)
}

expect swiped((310.0, 226.0), (375.0, 212.0)) == across(1, -2)
expect swiped((345.0, 260.0), (332.0, 170.0)) == down(1, -2)

test "a swipe may start right on its junction" {
  expect swiped((340.0, 220.0), (425.0, 225.0)) == across(1, -2)
}

test "a tap or a swipe in the margin is no stroke" {
  expect swiped((340.0, 220.0), (345.0, 225.0)) is none
  expect swiped((100.0, 15.0), (400.0, 15.0)) is none
}

test "up undoes down, and the edge stops a move" {
  start = Point { x: 0, y: 1 }
  expect neighbor(:rug, start, 0, 1) == Point { x: 1, y: 2 }
  expect neighbor(:rug, Point { x: 1, y: 2 }, 0, -1) == start
  expect neighbor(:rug, Point { x: 6, y: 1 }, 1, 0) == Point { x: 6, y: 1 }
}

test "the arrow keys reach every junction" {
  frame = each(Frame.all)
  var reached = Set<Point>(), waiting: List<Point> = [Point { x: 0, y: -1 }]
  while waiting.pop() is some(at) {
    if reached.has(at) { continue }
    reached.add(at)
    for (dx, dy) in [(1, 0), (-1, 0), (0, 1), (0, -1)] { waiting.push(neighbor(frame, at, dx, dy)) }
  }

  expect reached == Set.of(frame.junctions())
}
