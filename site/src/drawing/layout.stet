// Where a frame's lattice lies on the slate.
import ../rules/frame { Frame }
import ../rules/lattice { Point }
import ./vector { Vector }

// The slate is a square of this many of its own units.
pub const slate_size = 600.0

const middle = Vector { x: slate_size / 2.0, y: slate_size / 2.0 }
const margin = 40.0

// `scale` is the length of one unit of the lattice.
pub data Layout { scale: F64 }

// The outermost line turns half a unit short of the frame's reach.
pub fn Layout.of(frame: Frame) -> Layout {
  Layout { scale: (slate_size / 2.0 - margin) / (F64(frame.reach()) - 0.5) }
}

pub fn Layout.place(self, spot: Vector) -> Vector { middle + spot * @scale }
pub fn Layout.place_point(self, point: Point) -> Vector { @place(Vector.of(point)) }
