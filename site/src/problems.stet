// What's wrong with a seating, in words.
import ./room { Chair }
import ./seating { Seating, Subject }
import ./sight { Hindrance, Scene, Trouble }
import ./words { capitalized, degrees, listed, things_in_fan, those_in }

pub data Problem { heading: Text, detail: Text }

// There's one for each kind of trouble, and the one that spoils the most comes first. Then there's
// one for each reason why she can't be seen.
pub fn problems(scene: Scene, seated: Seating) -> List<Problem> {
  faults = seated.faults(scene)
  var found = commonest_first(faults.map(fault => fault.trouble)).map(trouble => {
    subjects = faults.filter(fault => fault.trouble == trouble).map(fault => fault.subject)
    Problem { heading: heading(trouble), detail: named(seated, subjects) }
  })

  unseen = seated.unseen(scene)
  for hindrance in commonest_first(unseen.map(it => it.hindrance)) {
    chairs = unseen.filter(it => it.hindrance == hindrance).map(it => it.interpreter)
    found.push(Problem {
      heading: "{capitalized(interpreters_in(seated, chairs))} can't see you",
      detail: why_unseen(hindrance),
    })
  }

  if not seated.fits_angle(scene) {
    found.push(Problem {
      heading: "Wider than your {scene.meeting.needs.angle.degrees}°",
      detail: "it takes {degrees(seated.fan(scene).width())} to see {listed(things_in_fan(scene.meeting))}",
    })
  }

  found
}

// The chief problem with an attempt, briefly enough for the shortlist.
pub fn main_obstacle(scene: Scene, seated: Seating) -> Text {
  reasons = seated.faults(scene).map(fault => obstacle(fault.trouble))
    + seated.unseen(scene).map(it => obstacle_to_signing(it.hindrance))
  commonest_first(reasons).first() else "your viewing angle is too narrow"
}

fn commonest_first<T: Equal + Copy>(items: [T]) -> List<T> {
  var kinds = List<T>()
  for item in items {
    if not kinds.has(item) { kinds.push(item) }
  }

  kinds.sorted_by(kind => -items.count(item => item == kind))
}

fn named(seated: Seating, subjects: [Subject]) -> Text {
  interpreters = subjects.filter(it => it is :interpreter(_)).filter_map(it => it.chair())
  speakers = subjects.filter(it => it is :speaker(_)).filter_map(it => it.chair())

  var names = List<Text>()
  if not interpreters.is_empty() { names.push(interpreters_in(seated, interpreters)) }
  names += subjects.filter(it => it.chair() is none).map(it => "the {it.kind()}")
  if not speakers.is_empty() { names.push(those_in(:speaker, speakers)) }
  listed(names)
}

// Where there are two, their chairs tell them apart.
fn interpreters_in(seated: Seating, chairs: [Chair]) -> Text {
  if seated.interpreters.size == 1 { "the interpreter" } else { those_in(:interpreter, chairs) }
}

table heading(trouble: Trouble) -> Text {
  :behind_pillar      => "Behind a pillar"
  :behind_person      => "Behind someone"
  :hand_behind_pillar => "Partly behind a pillar, so a hand is hidden"
  :hand_behind_person => "Partly behind someone, so a hand is hidden"
  :behind_viewer      => "Behind you"
  :turned_away        => "Facing away from you"
  :too_far            => "Too far away"
  :too_close          => "Too close for signing"
  :side_on            => "Too side-on to read"
  :backlit(wall)      => "Against the bright {wall.name} window"
  :in_shadow          => "In shadow"
}

table obstacle(trouble: Trouble) -> Text {
  :behind_pillar or :hand_behind_pillar => "a pillar gets in the way"
  :behind_person                        => "people get in the way"
  :hand_behind_person                   => "an interpreter's hand is hidden"
  :behind_viewer                        => "you'd have to look behind you"
  :turned_away                          => "speakers face away from you"
  :too_far                              => "the distances are too long"
  :too_close                            => "the interpreter is too close"
  :side_on                              => "a screen is too side-on"
  :backlit(wall)                        => "the {wall.name} window has no blind"
  :in_shadow                            => "a corner is too dark"
}

table why_unseen(hindrance: Hindrance) -> Text {
  :person       => "someone would cover part of you"
  :pillar       => "a pillar would cover part of you"
  :shadow       => "you'd be in shadow"
  :window(wall) => "you'd be seen against the bright {wall.name} window"
}

table obstacle_to_signing(hindrance: Hindrance) -> Text {
  :person       => "the interpreter can't see you"
  :pillar       => obstacle(:behind_pillar)
  :shadow       => obstacle(:in_shadow)
  :window(wall) => obstacle(:backlit(wall))
}
