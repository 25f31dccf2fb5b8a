// Draws a likely starting knot. Whether it can be solved is the dealer's business.
import random { Rng }
import ./frame { Frame }
import ./herd { Herd }
import ./knot { Knot }
import ./symmetry { Symmetry }

const touch_ups = 150

// Fences the calf in, scatters some gaps, and then keeps each random stroke that does no harm.
pub fn sketch(frame: Frame, symmetry: Symmetry, edit rng: Rng) -> Knot {
  plait = Knot(frame, symmetry)
  fence = plait.strokes().filter(stroke => {
    frame.is_on_pen_fence(stroke.at) and stroke.direction.gap == stroke.at.fence()
  })

  free = plait.strokes().filter(stroke => not frame.is_on_pen_fence(stroke.at))

  var knot = plait.after(fence + rng.sample(free, free.size / 10))
  var flaws = flaws_of(knot)
  for _ in 0..touch_ups {
    trial = knot.after(rng.sample(free, 1))
    trial_flaws = flaws_of(trial)
    if trial_flaws <= flaws { (knot, flaws) = (trial, trial_flaws) }
    if flaws == 0 { break }
  }

  knot
}

// The mother has most of the rim, the calf has its pen, and there are strays between them.
pub fn looks_the_part(knot: Knot) -> Bool {
  herd = Herd.of(knot)
  not herd.strays.is_empty() and trespasses(knot.frame, herd) == 0
}

// Beyond looking the part, a knot should have the frame's number of strays, which are more than
// bare rings, and plenty of crossings.
fn flaws_of(knot: Knot) -> Int {
  herd = Herd.of(knot)
  wanted_strays = knot.frame.stray_sets * knot.symmetry.copies + 1
  stray_error = (herd.strays.size - wanted_strays).abs()
  bare_rings = herd.strays.count(stray => stray.visits.size == 4)
  3 * trespasses(knot.frame, herd) + 4 * stray_error + 2 * bare_rings + excess_gaps(knot)
}

// How many of the strays' steps are in the pen, or on more than a third of the rim.
fn trespasses(frame: Frame, herd: Herd) -> Int {
  steps = herd.strays.flat_map(stray => stray.visits.map(visit => visit.step))
  on_rim = steps.count(step => frame.is_on_rim(step.to))
  mother_on_rim = herd.mother.visits.count(visit => frame.is_on_rim(visit.step.to))
  steps.count(step => frame.is_in_pen(step.dot())) + max(on_rim - mother_on_rim / 2, 0)
}

fn excess_gaps(knot: Knot) -> Int {
  free = knot.frame.junctions().filter(at => not knot.frame.is_on_pen_fence(at))
  max(free.count(at => knot.join_at(at) != :crossed) - free.size / 4, 0)
}
