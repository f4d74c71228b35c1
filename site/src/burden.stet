// What a seating asks of her. This ranks and describes seatings, and never rules one out.
import ./fan { Fan }
import ./measures { bearing, distance, turn, wrapped }
import ./room { Chair }
import ./seating { Seating }
import ./sight { Scene }

// A turn of more degrees than this is avoided where it can be, and she's told where it can't.
const longest_easy_turn = 60.0

// A speaker whose chair faces more degrees than this away from her is seen in profile.
const widest_full_face = 80.0

pub data Burden { has_long_turn: Bool, effort: F64 }

pub fn burden(scene: Scene, seating: Seating) -> Burden {
  Burden { has_long_turn: has_long_turn(scene, seating), effort: effort(scene, seating) }
}

// What the fan alone asks of her, before the distance to any face is counted.
pub fn burden_of_fan(viewer: Chair, fan: Fan) -> Burden {
  Burden { has_long_turn: long_turn(viewer, fan) is not none, effort: fan.spread() }
}

pub fn Burden.with_face_at(self, centimeters: F64) -> Burden {
  Burden { ..self, effort: effort_of(centimeters, @effort) }
}

// Avoiding a long turn comes before any saving of effort.
pub fn Burden.is_less_than(self, other: Burden) -> Bool {
  if @has_long_turn == other.has_long_turn { @effort < other.effort } else { other.has_long_turn }
}

// How tiring a seating is.
pub fn effort(scene: Scene, seating: Seating) -> F64 {
  effort_of(farthest_face(seating), seating.fan(scene).spread())
}

// Ten centimeters to the farthest face count the same as a degree of the fan.
pub fn effort_of(centimeters: F64, degrees: F64) -> F64 { centimeters / 10.0 + degrees }

pub fn farthest_face(seating: Seating) -> F64 {
  seating.faces().map(chair => distance(seating.viewer.at, chair.at)).max() else 0.0
}

// How far the fan's middle is from the way her chair faces, if that's a long turn.
pub fn long_turn(viewer: Chair, fan: Fan) -> F64? {
  degrees = wrapped((try fan.middle()) - bearing(viewer.facing)).abs()
  if degrees > longest_easy_turn { degrees } else { none }
}

pub fn has_long_turn(scene: Scene, seating: Seating) -> Bool {
  long_turn(seating.viewer, seating.fan(scene)) is not none
}

pub fn speakers_in_profile(seating: Seating) -> List<Chair> {
  eye = seating.viewer.at
  seating.speakers.filter(it => turn(it.facing, it.at.toward(eye)).abs() > widest_full_face)
}
