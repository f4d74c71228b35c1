// Distances and angles as a person would quote them. They rank and describe seatings, and never
// decide whether one is allowed.
import ./geometry { Arrow, Point, dot }
import ./seating { Seating }
import ./sight { Scene }

pub fn distance(a: Point, b: Point) -> F64 { F64(a.x - b.x).hypot(F64(a.y - b.y)) }

// Degrees from one direction to another. It's negative if the second is to the left.
pub fn turn(from: Arrow, to: Arrow) -> F64 {
  F64(dot(from.turned(), to)).atan2(F64(dot(from, to))).to_degrees()
}

// The widest angle between any two of the things that she has to take in together.
pub fn spread(scene: Scene, seating: Seating) -> F64 {
  arrows = scene.focal_points(seating.interpreter).map(point => seating.viewer.at.toward(point))
  arrows.flat_map(a => arrows.map(b => turn(a, b).abs())).max() else 0.0
}

pub fn farthest_face(seating: Seating) -> F64 {
  seating.faces().map(chair => distance(seating.viewer.at, chair.at)).max() else 0.0
}

// How tiring a seating is. Ten centimeters to the farthest face count the same as a degree of
// spread.
pub fn effort(scene: Scene, seating: Seating) -> F64 {
  farthest_face(seating) / 10.0 + spread(scene, seating)
}

// Degrees clockwise from north.
pub fn bearing(arrow: Arrow) -> F64 { turn(Arrow { x: 0, y: -1 }, arrow) }

// The bearing to look along, so as to have the interpreter and the screens evenly on either side.
pub fn gaze(scene: Scene, seating: Seating) -> F64? {
  arrows = scene.focal_points(seating.interpreter).map(point => seating.viewer.at.toward(point))
  first = try arrows.first()
  turns = arrows.map(arrow => turn(first, arrow))
  bearing(first) + ((try turns.min()) + (try turns.max())) / 2.0
}
