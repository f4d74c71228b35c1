// Distances and angles as a person would quote them. They rank, describe and draw seatings, and
// never decide whether one is allowed.
import ./geometry { Arrow, Point, dot }

pub fn distance(a: Point, b: Point) -> F64 { F64(a.x - b.x).hypot(F64(a.y - b.y)) }

// Degrees from one direction to another. It's negative if the second is to the left.
pub fn turn(from: Arrow, to: Arrow) -> F64 {
  F64(dot(from.turned(), to)).atan2(F64(dot(from, to))).to_degrees()
}

// Degrees clockwise from north.
pub fn bearing(arrow: Arrow) -> F64 { turn(Arrow { x: 0, y: -1 }, arrow) }

// The same direction, from -180° to 180°.
pub fn wrapped(degrees: F64) -> F64 { (degrees + 180.0).floor_mod(360.0) - 180.0 }
