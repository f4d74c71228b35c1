// Distances and angles as a person would quote them. They rank and describe seatings, and never
// decide whether one is allowed.
import ./geometry { Arrow, Point, dot }
import ./room { Chair }
import ./seating { Seating }
import ./sight { Scene, Team, corners_around }

// She's spared a turn of more degrees than this where she can be, and is told where she can't.
const longest_easy_turn = 60.0

// A speaker whose chair faces more degrees than this away from her is seen in profile.
const widest_full_face = 80.0

pub fn distance(a: Point, b: Point) -> F64 { F64(a.x - b.x).hypot(F64(a.y - b.y)) }

// Degrees from one direction to another. It's negative if the second is to the left.
pub fn turn(from: Arrow, to: Arrow) -> F64 {
  F64(dot(from.turned(), to)).atan2(F64(dot(from, to))).to_degrees()
}

// The directions that something takes up, clockwise from the bearing `start`.
data Arc { start: F64, width: F64 }

fn arc_of(eye: Point, outline: [Point]) -> Arc {
  first = eye.toward(outline[0])
  var left = 0.0, right = 0.0
  for point in outline {
    degrees = turn(first, eye.toward(point))
    left = min(left, degrees)
    right = max(right, degrees)
  }

  Arc { start: bearing(first) + left, width: right - left }
}

// The width of the narrowest fan that holds all of each interpreter and each screen in use. In an
// attempt they may be all round her.
pub fn fan_width(scene: Scene, seating: Seating) -> F64 {
  eye = seating.viewer.at
  arcs = seating.interpreters.map(chair => arc_of(eye, corners_around(chair.at)))
    + scene.screens_in_use().map(screen => arc_of(eye, [screen.from, screen.to]))

  // It starts where one of them does, and runs on until the last has ended.
  widths = arcs.filter_map(
    first => arcs.map(arc => (arc.start - first.start).floor_mod(360.0) + arc.width).max()
  )

  min(widths.min() else 0.0, 360.0)
}

// The widest angle between any two of the things that she has to take in together. It ranks
// seatings, and isn't one to quote, since it's the fan's width only while that's under 180°.
pub fn spread(scene: Scene, seating: Seating) -> F64 {
  spread_from(scene, seating.viewer.at, seating.interpreters)
}

pub fn spread_from(scene: Scene, eye: Point, interpreters: Team) -> F64 {
  arrows = scene.focal_points(interpreters).map(point => eye.toward(point))
  var widest = 0.0
  for a in arrows {
    for b in arrows { widest = max(widest, turn(a, b).abs()) }
  }

  widest
}

pub fn farthest_face(seating: Seating) -> F64 {
  seating.faces().map(chair => distance(seating.viewer.at, chair.at)).max() else 0.0
}

// How tiring a seating is. Ten centimeters to the farthest face count the same as a degree of
// spread.
pub fn effort(scene: Scene, seating: Seating) -> F64 {
  effort_of(farthest_face(seating), spread(scene, seating))
}

pub fn effort_of(centimeters: F64, degrees: F64) -> F64 { centimeters / 10.0 + degrees }

// What a seating asks of her.
pub data Burden { has_long_turn: Bool, effort: F64 }

pub fn burden(scene: Scene, seating: Seating) -> Burden {
  Burden { has_long_turn: has_long_turn(scene, seating), effort: effort(scene, seating) }
}

// Sparing her a long turn comes before any saving of effort.
pub fn Burden.is_less_than(self, other: Burden) -> Bool {
  if @has_long_turn == other.has_long_turn { @effort < other.effort } else { other.has_long_turn }
}

pub fn speakers_in_profile(seating: Seating) -> List<Chair> {
  eye = seating.viewer.at
  seating.speakers.filter(it => turn(it.facing, it.at.toward(eye)).abs() > widest_full_face)
}

// Degrees clockwise from north.
pub fn bearing(arrow: Arrow) -> F64 { turn(Arrow { x: 0, y: -1 }, arrow) }

// The same direction, from -180° to 180°.
pub fn wrapped(degrees: F64) -> F64 { (degrees + 180.0).floor_mod(360.0) - 180.0 }

// The bearing to look along, so as to have the interpreters and the screens evenly on either side.
pub fn gaze(scene: Scene, eye: Point, interpreters: Team) -> F64? {
  arrows = scene.focal_points(interpreters).map(point => eye.toward(point))
  first = try arrows.first()
  turns = arrows.map(arrow => turn(first, arrow))
  bearing(first) + ((try turns.min()) + (try turns.max())) / 2.0
}

// How far her gaze is from the way her chair faces, if that's a long turn.
pub fn long_turn(scene: Scene, viewer: Chair, interpreters: Team) -> F64? {
  degrees = wrapped((try gaze(scene, viewer.at, interpreters)) - bearing(viewer.facing)).abs()
  if degrees > longest_easy_turn { degrees } else { none }
}

pub fn has_long_turn(scene: Scene, seating: Seating) -> Bool {
  long_turn(scene, seating.viewer, seating.interpreters) is not none
}
