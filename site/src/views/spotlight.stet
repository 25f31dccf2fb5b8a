// Picks out a stroke on the cousin's small slate, by dimming all but its junction and the twins.
import ../drawing/layout { Layout, slate_size }
import ../drawing/vector { Vector }
import ../rules/knot { Knot }
import ../rules/lattice { Point }

// A ring that shrank with a large frame's strands would be lost among them.
const least_radius = 32.0

pub view Spotlight(knot: Knot, at: Point) {
  layout = Layout.of(knot.frame)
  radius = max(0.85 * layout.scale, least_radius)
  own = layout.place_point(at)
  spots = knot.symmetry.twins(at).map(twin => layout.place_point(twin))

  <mask id="unlit"><AllBut spots={spots} radius={radius}/></mask>
  <rect class="shade" width={slate_size} height={slate_size} mask="url(#unlit)"/>

  // Rings overlap near the middle, where the twins' would hide the junction in her own.
  <mask id="outside-own-ring"><AllBut spots={[own]} radius={radius}/></mask>
  <g mask="url(#outside-own-ring)">
    for i, spot in spots key i {
      if spot != own { <Ring spot={spot} radius={radius} is_twin={true}/> }
    }
  </g>
  <Ring spot={own} radius={radius} is_twin={false}/>
}

view AllBut(spots: [Vector], radius: F64) {
  <rect width={slate_size} height={slate_size} fill="white"/>
  for i, spot in spots key i {
    <circle cx={spot.x} cy={spot.y} r={radius} fill="black"/>
  }
}

view Ring(spot: Vector, radius: F64, is_twin: Bool) {
  <g class="ring" class.twin={is_twin} transform="translate({spot.x} {spot.y})">
    <circle class="halo" r={radius}/>
    <circle class="rim" r={radius} pathLength="8"/>
  </g>
}
