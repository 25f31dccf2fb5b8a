// Marks that lie over the slate to help with aiming. They're no part of the drawing.
import ../drawing/aim { Swipe }
import ../drawing/layout { Layout, slate_size }
import ../rules/frame { Frame }
import ../rules/knot { Direction, Knot, Stroke }
import ../rules/lattice { Join, Point }

pub table describe(join: Join) -> Str {
  :crossed => "Crossing"
  :level   => "Level gap"
  :upright => "Upright gap"
}

pub fn row_and_column(frame: Frame, at: Point) -> Text {
  "row {at.y + frame.reach()}, column {at.x + frame.reach()}"
}

// Each join as a small sign, in the lattice's units.
pub table sign(join: Join) -> Str {
  :crossed => "M-.36-.36 .36.36M-.36.36 .36-.36"
  :level   => "M-.38-.34Q0 .02 .38-.34M-.38.34Q0-.02 .38.34"
  :upright => "M-.34-.38Q.02 0-.34.38M.34-.38Q-.02 0 .34.38"
}

// The mirrors, and a dash along each gap that can be bowed.
pub view Guides(knot: Knot) {
  layout = Layout.of(knot.frame)
  blocking = knot.gaps_across_mirrors()
  middle = slate_size / 2.0

  <g class="mirrors">
    if knot.symmetry.is_on_mirror(Point { x: 0, y: 1 }) { <path d="M{middle} 0v{slate_size}"/> }
    if knot.symmetry.is_on_mirror(Point { x: 1, y: 0 }) { <path d="M0 {middle}h{slate_size}"/> }
  </g>
  for at in knot.frame.junctions() key (at.x, at.y) {
    if knot.join_at(at) == :crossed { continue }
    dash = if knot.join_at(at) == :level { "m-6 0h12" } else { "m0-6v12" }
    <path class="gap" class.blocking={blocking.has(at)} d="M{layout.place_point(at).svg()}{dash}"/>
  }
}

// Rings a junction and its twins. Given a direction, it shows how that stroke would rejoin each.
pub view Rings(knot: Knot, at: Point, direction: Direction? = none) {
  live bowed = direction.map(way => knot.after([Stroke { at, direction: way }]))

  layout = Layout.of(knot.frame)

  for i, twin in knot.symmetry.twins(at) key i {
    spot = layout.place_point(twin)
    <g
      class="ring"
      class.twin={twin != at}
      class.aimed={direction is not none}
      transform="translate({spot.x} {spot.y}) scale({layout.scale})"
    >
      <circle class="halo" r="0.72"/>
      <circle class="rim" r="0.72"/>
      if @bowed is some(after) {
        <path class={after.join_at(twin).name} d={sign(after.join_at(twin))}/>
      }
    </g>
  }
}

// The fiddle's bow, whose tip follows the pointer.
pub view Bow(swipe: Swipe) {
  <g
    class="bow"
    transform="translate({swipe.to.x} {swipe.to.y}) rotate({(swipe.to - swipe.from).degrees()})"
  >
    <path d="M14 0H-176" stroke="#fff8e6" stroke-width="2" opacity="0.75"/>
    <path d="M14 0Q8-20-24-25Q-100-36-206-17" stroke="#2a1608" stroke-width="8.5"/>
    <path d="M14 0Q8-20-24-25Q-100-36-206-17" stroke="#c0763a" stroke-width="5.5"/>
    <path d="M-176 0v-21" stroke="#c0763a" stroke-width="7"/>
    <path d="M-192-19q-4 18-20 26m20-26q4 18-6 32" stroke="#5aa9e6" stroke-width="4"/>
  </g>
}
