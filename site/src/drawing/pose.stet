// How the two camels stand, in the units of their scene.
import ../rules/mood { first_warmth }

// The mother's `yaw` is -90 degrees when she faces left, and 90 when she faces right. `roll` tips
// her head clockwise. `calf_stoop` is 1 when the calf has its head under her flank.
pub data Pose { head_x: F64, head_y: F64, yaw: F64, roll: F64, calf_x: F64, calf_stoop: F64 = 0.0 }
pub Pose is vector

const scornful = Pose { head_x: 216.0, head_y: 70.0, yaw: -90.0, roll: 26.0, calf_x: 358.0 }
const aloof = Pose { head_x: 238.0, head_y: 84.0, yaw: -65.0, roll: 8.0, calf_x: 352.0 }
const curious = Pose { head_x: 262.0, head_y: 104.0, yaw: 65.0, roll: 8.0, calf_x: 346.0 }
const tender = Pose { head_x: 268.0, head_y: 128.0, yaw: 90.0, roll: 30.0, calf_x: 342.0 }

pub const nursing = Pose {
  head_x: 258.0,
  head_y: 116.0,
  yaw: -70.0,
  roll: -38.0,
  calf_x: 184.0,
  calf_stoop: 1.0,
}

// At this warmth she has turned right round to face her calf.
const halfway = 0.5

pub fn Pose.of(warmth: F64) -> Pose {
  if warmth >= 1.0 { return nursing }
  if warmth >= halfway {
    return curious.toward(tender, (warmth - halfway) / (1.0 - halfway))
  }

  if warmth < first_warmth { return scornful.toward(aloof, warmth / first_warmth) }
  aloof.toward(curious, (warmth - first_warmth) / (halfway - first_warmth))
}

pub fn Pose.toward(self, other: Pose, share: F64) -> Pose { self + (other - self) * share }
pub fn Pose.is_nursing(self) -> Bool { @calf_stoop > 0.9 }
