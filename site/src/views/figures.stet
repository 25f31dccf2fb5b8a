// The two camels, drawn in any pose.
import math { pi }
import ../drawing/pose { Pose }

pub view Mother(pose: Pose) {
  (x, y) = (pose.head_x, pose.head_y)

  // The lower her head is, the further out her neck swings.
  (swing_x, swing_y) = (232.0 + y * 0.45, 150.0 + y * 0.25)
  neck = "M182 150C222 {swing_y + 12.0} {swing_x} {swing_y} {x} {y + 4.0}"

  <g class="mother" class.nursing={pose.is_nursing()}>
    <ellipse class="shadow" cx="135" cy="266" rx="92" ry="7"/>
    <path
      class="far"
      d="M82 165l32 8q-4 24-16 44l4 40q12 3 12 8H91l-5-48q4-22-4-52zM152 175h26l-6 42q3 5-1 11l-1 29q12 3 12 8h-23l1-37q-4-6-1-11z"
    />
    <path class="tail" d="M58 140q-14 14-11 46"/>
    <path class="wool" d="M47 178q-9 14-2 28 10-12 2-28z"/>
    <path
      class="coat"
      d="M54 152q0-22 18-32 6-12 9-26 6-20 19-18t17 22q3 16 11 16t11-18q5-23 19-23t18 22q4 20 14 29 20 12 17 40-2 12-8 20l-2 33q4 6 0 12l-1 30q13 3 13 9h-26l1-39q-4-6-1-12l-8-26q-40 10-78-12-6 22-22 40l1 40q13 3 13 9H63l-3-50q8-18 0-36-6-14-6-30z"
    />
    <path
      class="wool"
      d="M79 101q3-27 20-27t19 25l-7-5-3 8-6-8-5 9-5-9-6 9-2-6zM138 98q4-27 20-27t19 27l-7-5-3 8-6-8-5 9-5-9-6 8-2-6zM172 172l30-2 1 28-6-5-2 12-6-8-5 10-4-11-6 4z"
    />
    <path d="M108 108q8 6 11 2 9 8 18 0 4 4 11-2l3 48h-46z" fill="#a63d24"/>
    <path class="stitch" d="M108 151h40M128 121l12 12-12 12-12-12zM122 127l12 12m0-12-12 12"/>
    <path class="mane" d={neck} transform="translate(5 9)" pathLength="100"/>
    <path class="neck" d={neck}/>
    <g id="mother-head" transform="translate({x} {y}) rotate({pose.roll})">
      <Head yaw={pose.yaw}/>
    </g>
  </g>
}

pub view Calf(pose: Pose) {
  stoop = pose.calf_stoop
  (x, y) = (-42.0 - 16.0 * stoop, 172.0 + 30.0 * stoop)
  stride = (pose.calf_x / 9.0).sin() * 5.0

  <g class="calf" class.nursing={pose.is_nursing()} transform="translate({pose.calf_x} 4)">
    <ellipse class="shadow" cy="270" rx="38" ry="5"/>
    <path
      class="leg far-leg"
      d="M-9 220l{-stride} 26 {-stride} 22h-3M14 220l{4.0 + stride} 24 {stride - 2.0} 24h-3"
    />
    <path class="tail" d="M28 205q9 5 8 19"/>
    <path
      class="leg"
      d="M-17 220l{stride} 26 {stride} 23h-3M22 218l{5.0 - stride} 26 {-stride - 1.0} 25h-3"
    />
    <path
      class="coat"
      d="M-27 212q0-12 8-16 2-13 9-13t9 11q3 3 5 0 2-10 9-10t8 13q11 5 10 17 0 12-5 20l-9-7q-14 5-28 2l-8 7q-8-10-8-24z"
    />
    <path class="neck" d="M-18 211C-34 222 {x} 216 {x} {y}"/>
    <g transform="translate({x} {y}) rotate({8.0 + 32.0 * stoop}) scale(0.68)">
      <Head yaw={-55.0 - 25.0 * stoop}/>
    </g>
  </g>
}

// Each feature has a place on a head that swivels, so the head can be drawn at any yaw.
view Head(yaw: F64) {
  (ahead, aside) = ((yaw * pi / 180.0).sin(), (yaw * pi / 180.0).cos())
  (nose_x, nose_y) = (28.0 * ahead, 6.0 + 7.0 * aside)

  for i, side in [-1.0, 1.0] key i {
    <path
      class="far"
      d="M-5 2q-2-10 5-15 7 5 5 15z"
      transform="translate({side * 13.0 * aside - 10.0 * ahead} -8) rotate({side * 55.0 * aside - 45.0 * ahead})"
    />
  }
  <ellipse class="coat" rx="17" ry="15"/>
  <path class="snout" d="M0 1L{nose_x * 0.9} {nose_y - 1.0}"/>
  <path
    class="wool"
    d="M-12-9q-2-9 5-9 3-7 8-3 7-3 7 4 6 2 3 8-6-3-9-1-7-3-14 1z"
    transform="translate({-3.0 * ahead} 0)"
  />
  <g transform="translate({nose_x} {nose_y})">
    <ellipse class="muzzle" cx={-2.0 * ahead} cy="8" rx="9" ry="5"/>
    <ellipse class="muzzle" rx="12" ry="9.5"/>
    <path class="crease" d="M-10 5q10 5 20 0"/>
    <path
      class="crease"
      d="M{4.0 * ahead - 6.0 * aside} -4l{3.0 * aside} 2M{4.0 * ahead + 6.0 * aside} -4l{-3.0 * aside} 2"
    />
  </g>
  for i, side in [-1.0, 1.0] key i {
    // The eye on the far side goes out of sight.
    if side * ahead > 0.75 { continue }
    <g transform="translate({7.0 * ahead + side * 10.0 * aside} -3)">
      <g class="eye"><circle r="3.2" fill="#2c1a0e"/><circle cx="1" cy="-1" r="1" fill="white"/></g>
      <path class="crease lid" d="M-4 0q4 4 8 0"/>
    </g>
  }
}
