// The mother and her calf, out on the Gobi.
import math { pi }
import ./figures { Calf, Mother }
import ../drawing/pose { Pose }

const move_ms = 1300.0

pub view Camels(warmth: F64) {
  var pose = Pose.of(warmth)

  task follow_warmth {
    restart on warmth

    (from, to) = (@pose, Pose.of(warmth))
    if from != to and not Window.matches_media("(prefers-reduced-motion: reduce)") {
      began = await Window.next_frame()
      var share = 0.0
      while share < 1.0 {
        @pose = from.toward(to, (1.0 - (share * pi).cos()) / 2.0)
        share = (await Window.next_frame() - began) / move_ms
      }
    }

    @pose = to
  }

  <svg
    id="camels"
    viewBox="0 0 400 300"
    role="img"
    aria-label={describe(Pose.of(warmth))}
    class.nursing={@pose.is_nursing()}
  >
    <Desert/>
    <Mother pose={@pose}/>
    <Calf pose={@pose}/>
  </svg>
}

fn describe(pose: Pose) -> Str {
  if pose.is_nursing() { return "The calf is nursing" }
  if pose.yaw > 0.0 {
    "The mother looks toward her calf"
  } else {
    "The mother looks away from her calf"
  }
}

view Desert() {
  <linearGradient id="sky" x2="0" y2="1">
    <stop stop-color="#5f93ab"/>
    <stop offset="0.45" stop-color="#b4c8c0"/>
    <stop offset="0.7" stop-color="#f6d9a8"/>
  </linearGradient>
  <rect width="400" height="300" fill="url(#sky)"/>
  <circle class="sun" cx="335" cy="62" r="22" fill="#fff6dc"/>
  <path class="cloud" d="M26 40h62q10 0 9-8t-11-6q-2-12-15-11t-13 12q-12-5-17 5M50 48h56"/>
  <path d="M0 196l38-20 26 12 44-22 52 28 60-12 46 12 50-26 34 16 50-10v70H0z" fill="#9b93a3"/>
  <path d="M0 216q70-22 150-4t250-12v100H0z" fill="#b9805a"/>
  <g transform="translate(232 205)">
    <path d="M0 16V7l14-8h6l14 8v9z" fill="#fbf4e2"/>
    <path d="M14 16V8h6v8zM0 6.5h34v1H0z" fill="#b8452a"/>
  </g>
  <path d="M0 236q110-22 220-10t180-4v78H0z" fill="#96603f"/>
  <path d="M0 284q130-14 240-2t160-6v24H0z" fill="#835133"/>
  <path class="grass" d="M24 272l-6-11m6 11 1-14m-1 14 7-10M268 288l-6-10m6 10v-13m0 13 7-9"/>
}
