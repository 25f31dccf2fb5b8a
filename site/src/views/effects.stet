// What plays over the slate after a stroke. Each effect runs once, from when it's drawn.
import ../drawing/layout { Layout, slate_size }
import ../drawing/picture { Chalk, core_share }
import ../drawing/strands { line_width, strands_of }
import ../drawing/vector { Vector }
import ../rules/herd { calf_step, mother_step }
import ../rules/knot { Knot }
import ../rules/lattice { Point, Step }
import ../rules/line { Line }

const specks = 12
const golden_angle = 137.5
const race_seconds = 4.0

// A puff of chalk at a junction and at each of its twins.
pub view Puffs(knot: Knot, at: Point) {
  for i, twin in knot.symmetry.twins(at) key i {
    spot = Layout.of(knot.frame).place_point(twin)
    <g class="puff" transform="translate({spot.x} {spot.y}) rotate({i * 50})">
      <circle class="cloud" r="34"/>
      for speck in 0..specks {
        landing = Vector { x: 26.0 + 3.5 * F64(speck) }.turned(golden_angle * F64(speck))
        <circle class="speck" cx={landing.x} cy={landing.y} r={1.2 + F64(speck % 3)}/>
      }
    </g>
  }
}

// Each color sets out from its own camel's place, and runs all the way round the one line.
pub view Race(knot: Knot) {
  <g class="race" style.animation-delay="0s, {race_seconds + 0.3}s">
    <rect width={slate_size} height={slate_size}/>
    <Runner knot={knot} from={mother_step(knot.frame)} chalk={:ochre} share={1.0}/>
    <Runner knot={knot} from={calf_step} chalk={:white} share={core_share}/>
  </g>
}

view Runner(knot: Knot, from: Step, chalk: Chalk, share: F64) {
  layout = Layout.of(knot.frame)

  <g class={chalk.name} stroke={chalk.color} stroke-width={line_width * layout.scale * share}>
    for i, strand in strands_of(Line(knot, from), layout) key i {
      <path
        d={strand.path()}
        pathLength="1"
        style.animation-delay="{strand.from * race_seconds}s"
        style.animation-duration="{(strand.to - strand.from) * race_seconds}s"
      />
    }
  </g>
}
