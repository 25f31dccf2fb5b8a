// Where a frame's lattice lies on the slate.
import ../rules/frame { Frame }
import ../rules/lattice { Point }
import ./vector { Vector }

// The slate is a square of this many of its own units.
pub const slate_size = 600.0

const middle = Vector { x: slate_size / 2.0, y: slate_size / 2.0 }
const margin = 22.0

// `scale` is the length of one unit of the lattice, and `tilt` is in degrees, clockwise.
pub data Layout { scale: F64, tilt: F64 }

pub fn Layout.of(frame: Frame) -> Layout {
  room = slate_size / 2.0 - margin
  reach = F64(frame.reach())

  // The endless knot is always shown standing on a corner.
  if frame == :endless { return Layout { scale: room / reach * 0.75, tilt: 45.0 } }
  Layout { scale: room / reach, tilt: 0.0 }
}

pub fn Layout.place(self, spot: Vector) -> Vector { middle + spot.turned(@tilt) * @scale }
pub fn Layout.place_point(self, point: Point) -> Vector { @place(Vector.of(point)) }
