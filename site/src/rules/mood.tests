import ./dealer { deal }
import ./samples { Pick, Tangle, across, down }

const start = deal(:rug, :quarter_turn, 12).start

expect warmth(start, start) == first_warmth

expect report(start, start.after([across(1, 2)]))
  == "7 lines merge into 3. She turns her head nearer."

expect report(start, start.after([down(1, 0)])) == "7 lines split into 11. She turns her head away."
expect report(start, start.after([down(3, 0)])).starts_with("Still 7 lines, but better placed.")
expect report(start.after([down(3, 0)]), start).starts_with("Still 7 lines, and worse placed.")

expect report(start, start.after([down(6, 3)]))
  == "A new shape, but still 7 lines. She only blinks."

test "she always warms to a merge, and cools at a split" (tangle: Tangle, pick: Pick) {
  plait = Knot(tangle.frame, tangle.symmetry)
  before = tangle.knot()
  after = before.after([pick.stroke_in(tangle.frame)])
  merged = Herd.of(before).line_count() - Herd.of(after).line_count()
  if merged != 0 {
    expect F64(merged) * (warmth(plait, after) - warmth(plait, before)) > 0.0
  }
}
