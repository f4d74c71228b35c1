// A seating in words: who sits where, and why it works.
import ./burden { farthest_face, speakers_in_profile }
import ./seating { Role }
import ./spare { spare_chair }
import ./suggestion { Suggestion }
import ./words { degrees, listed, meters, numbers, things_in_fan, those_in }

// The chairs that go to one role, where none means that they stay empty.
pub data Allocation { role: Role?, who: Text, chairs: Text }

pub type Topic = sightlines | angle | distance | light | signing | profile
pub data Assurance { topic: Topic, text: Text }

pub fn allocations(it: Suggestion) -> List<Allocation> {
  (seated, spare) = (it.seating, spare_chair(it))
  roles: List<(Role?, Text)> = [
    (:viewer, "You"),
    (:interpreter, if seated.interpreters.size == 2 { "Interpreters" } else { "Interpreter" }),
    (:speaker, "Speakers"),
    (:listener, "Listeners"),
    (:spare, "Spare"),
    (none, "Leave empty"),
  ]

  roles.filter_map(((role, who)) => {
    chairs = it.scene.room.chairs.filter(chair => seated.role_with(spare, chair) == role)
    if chairs.is_empty() { none } else { Allocation { role, who, chairs: numbers(chairs) } }
  })
}

table every_speaker(count: Int) -> Text {
  1    => "the speaker"
  2    => "both speakers"
  else => "all {count} speakers"
}

// This takes a Suggestion, so it can't be said of a seating that hasn't been checked.
pub fn assurances(it: Suggestion) -> List<Assurance> {
  needs = it.scene.meeting.needs
  speakers = every_speaker(it.seating.speakers.size)
  watched = things_in_fan(it.scene.meeting)
  angle = degrees(it.seating.fan(it.scene).width())
  farthest = meters(farthest_face(it.seating))

  var lines = List<Assurance>()
  lines.push(Assurance {
    topic: :sightlines,
    text: "You have a clear view of {listed([speakers] + watched)}.",
  })

  if not watched.is_empty() {
    lines.push(Assurance {
      topic: :angle,
      text: "It takes {angle} of your {needs.angle.degrees}° to see {listed(watched)}.",
    })
  }

  lines.push(Assurance {
    topic: :distance,
    text: "The farthest face that you need is {farthest} away, and your limit is {meters(F64(needs.reach))}.",
  })

  lines.push(Assurance {
    topic: :light,
    text: "No face that you need is in shadow or against a bright window.",
  })

  if needs.has_interpreter and needs.signs {
    who = if it.seating.interpreters.size == 1 {
      "The interpreter has"
    } else {
      "Both interpreters have"
    }

    lines.push(Assurance { topic: :signing, text: "{who} a clear, well-lit view of you." })
  }

  in_profile = speakers_in_profile(it.seating)
  if not in_profile.is_empty() {
    lines.push(Assurance {
      topic: :profile,
      text: "You'd see {those_in(:speaker, in_profile)} from the side.",
    })
  }

  lines
}
