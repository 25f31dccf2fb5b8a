// A square of n by n dots has 2n(n - 1) places between two of them.
expect Frame.amulet.dots().size == 25 and Frame.amulet.junctions().size == 40
expect Frame.rug.dots().size == 49 and Frame.rug.junctions().size == 84
expect Frame.corral.dots().size == 81 - 12

test "the edge, a dot and a window can't be bowed" {
  expect Frame.corral.can_bow(Point { x: 0, y: 3 })
  expect not Frame.corral.can_bow(Point { x: 0, y: 9 })
  expect not Frame.corral.can_bow(Point { x: 0, y: 2 })
  expect not Frame.corral.can_bow(Point { x: 2, y: 3 })
}

test "any point at all can be bowed just if it's listed" (frame: Frame, at: Point) {
  expect frame.can_bow(at) == frame.junctions().has(at)
}

test "every frame is the same in a mirror and after a quarter turn" {
  frame = each(Frame.all)
  expect frame.is_in_pen(Point { x: 0, y: 0 })
  for dot in frame.dots() {
    for twin in [Point { x: -dot.x, y: dot.y }, Point { x: -dot.y, y: dot.x }] {
      expect frame.mark_at(twin) == frame.mark_at(dot)
    }
  }
}
