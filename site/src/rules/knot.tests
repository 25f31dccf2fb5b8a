import ./samples { Tangle, across, down }

fn gaps_of(knot: Knot) -> List<Text> {
  knot.frame.junctions()
    .filter(at => knot.join_at(at) != :crossed)
    .map(at => "{at.x},{at.y} {knot.join_at(at).name}")
}

fn gaps_after_one_stroke(symmetry: Symmetry) -> List<Text> {
  gaps_of(Knot(:rug, symmetry).bowed(across(1, -4)))
}

expect gaps_after_one_stroke(:mirror) == ["-1,-4 level", "1,-4 level"]
expect gaps_after_one_stroke(:mirrors) == ["-1,-4 level", "1,-4 level", "-1,4 level", "1,4 level"]
expect gaps_after_one_stroke(:half_turn) == ["1,-4 level", "-1,4 level"]

expect gaps_after_one_stroke(:quarter_turn)
  == ["1,-4 level", "-4,-1 upright", "4,1 upright", "-1,4 level"]

test "bowing along a gap crosses it again, and bowing through it turns it" {
  plait = Knot(:rug, :mirror)
  expect plait.after([across(0, 3), across(0, 3)]) == plait
  expect gaps_of(plait.after([across(0, 3), down(0, 3)])) == ["0,3 upright"]
}

test "a stroke on the edge or on a dot changes nothing" {
  plait = Knot(:rug, :mirror)
  expect plait.after([down(0, 7), down(2, 2), across(90, 1)]) == plait
}

test "a line's mirror image or turned copy is a line too" (tangle: Tangle) {
  knot = tangle.knot()
  for step in knot.frame.steps() {
    (to, onward) = (step.to, knot.step_after(step).to)
    for way in 0..2 {
      image = step_between(moved(knot.symmetry, way, step.from()), moved(knot.symmetry, way, to))
      expect knot.step_after(image).to == moved(knot.symmetry, way, onward)
    }
  }
}

fn moved(symmetry: Symmetry, way: Int, at: Point) -> Point {
  match symmetry {
    :mirrors if way == 1 => Point { x: at.x, y: -at.y }
    :mirror | :mirrors => Point { x: -at.x, y: at.y }
    :half_turn => Point { x: -at.x, y: -at.y }
    :quarter_turn => Point { x: -at.y, y: at.x }
  }
}

fn step_between(from: Point, to: Point) -> Step {
  Step { to, heading: lattice.Heading { is_east: to.x > from.x, is_south: to.y > from.y } }
}
