// Picks out a stroke on a slate, by dimming all but its junction and the twins.
import ../drawing/layout { Layout, slate_size }
import ../drawing/vector { Vector }
import ../rules/knot { Direction, Knot }
import ../rules/lattice { Join, Point }
import ../rules/symmetry { carry }

// A ring that shrank with a large frame's strands would be lost among them.
const least_radius = 32.0

// `number` is that of the drawing underneath. Given a direction, an arrow in each ring shows which
// way the bow goes there.
pub view Spotlight(number: Int, knot: Knot, at: Point, direction: Direction? = none) {
  layout = Layout.of(knot.frame)
  twins = knot.symmetry.twins(at)

  // With four twins round the middle dot, each ring would cut through the next one's arrow.
  is_crowded = direction is not none and twins.size == 4 and at.x.abs() + at.y.abs() == 1
  radius = if is_crowded { 0.75 * layout.scale } else { max(0.85 * layout.scale, least_radius) }
  own = layout.place_point(at)
  spots = twins.map(twin => layout.place_point(twin))

  <mask id="unlit-{number}"><AllBut spots={spots} radius={radius}/></mask>
  <rect class="shade" width={slate_size} height={slate_size} mask="url(#unlit-{number})"/>

  // Rings overlap near the middle, where the twins' would hide the junction in her own.
  <mask id="outside-own-ring-{number}"><AllBut spots={[own]} radius={radius}/></mask>
  <g mask="url(#outside-own-ring-{number})">
    for i, spot in spots key i {
      if spot != own { <Ring spot={spot} radius={radius} is_twin={true}/> }
    }
  </g>
  <Ring spot={own} radius={radius} is_twin={false}/>
  if direction is some(way) {
    <g>
      for i, twin in twins key i {
        <Arrow spot={spots[i]} radius={radius} gap={carry(way.gap, from: at, to: twin)}/>
      }
    </g>
  }
}

view AllBut(spots: [Vector], radius: F64) {
  <rect width={slate_size} height={slate_size} fill="white"/>
  for i, spot in spots key i {
    <circle cx={spot.x} cy={spot.y} r={radius} fill="black"/>
  }
}

view Ring(spot: Vector, radius: F64, is_twin: Bool) {
  <g class="ring" class.twin={is_twin} transform="translate({spot.x} {spot.y})">
    <circle class="halo" r={radius}/>
    <circle class="rim" r={radius} pathLength="8"/>
  </g>
}

view Arrow(spot: Vector, radius: F64, gap: Join) {
  degrees = if gap == :level { 0 } else { 90 }

  <path
    class="arrow"
    d="M-.68 0l.36-.28v.2h.64v-.2l.36.28-.36.28v-.2h-.64v.2z"
    transform="translate({spot.x} {spot.y}) rotate({degrees}) scale({radius})"
  />
}
