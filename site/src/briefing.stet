// A seating in words: who sits where, and why it works.
import ./burden { farthest_face, speakers_in_profile }
import ./room { Chair }
import ./seating { Role }
import ./sight { Scene }
import ./spare { spare_chair }
import ./suggestion { Suggestion }
import ./words { listed, meters }

// The chairs that go to one role, where none means that they stay empty.
pub data Allocation { role: Role?, who: Text, chairs: Text }

pub type Topic = sightlines | angle | distance | light | signing | profile
pub data Assurance { topic: Topic, text: Text }

pub fn allocations(it: Suggestion) -> List<Allocation> {
  (seated, spare) = (it.seating, spare_chair(it))
  roles: List<(Role?, Text)> = [
    (:viewer, "You"),
    (:interpreter, if seated.interpreters.size == 2 { "Interpreters" } else { "Interpreter" }),
    (:speaker, "Speakers"),
    (:listener, "Listeners"),
    (:spare, "Spare"),
    (none, "Leave empty"),
  ]

  roles.filter_map(((role, who)) => {
    chairs = it.scene.room.chairs.filter(chair => seated.role_with(spare, chair) == role)
    if chairs.is_empty() { none } else { Allocation { role, who, chairs: numbers(chairs) } }
  })
}

// As in "chairs 1, 2 and 5".
pub fn numbers(chairs: [Chair]) -> Text {
  "{if chairs.size == 1 { "chair" } else { "chairs" }} {listed(in_order(chairs))}"
}

// As in "the speakers in chairs 1, 2 and 5".
pub fn those_in(role: Role, chairs: [Chair]) -> Text {
  "the {role.name}{if chairs.size == 1 { "" } else { "s" }} in {numbers(chairs)}"
}

// As in "chair 1, 2 or 5".
pub fn any_of(chairs: [Chair]) -> Text { "chair {listed(in_order(chairs), joiner: "or")}" }

fn in_order(chairs: [Chair]) -> List<Text> {
  chairs.map(chair => chair.number).sorted().map(number => "{number}")
}

// The things that have to fit in her viewing angle.
pub fn focal_things(scene: Scene) -> List<Text> {
  var things = List<Text>()
  if scene.meeting.interpreters() == 1 { things.push("the interpreter") }
  if scene.meeting.interpreters() == 2 { things.push("both interpreters") }
  things + scene.meeting.on_screen().map(content => "the {content.name}")
}

table every_speaker(count: Int) -> Text {
  1    => "the speaker"
  2    => "both speakers"
  else => "all {count} speakers"
}

// This takes a Suggestion, so it can't be said of a seating that hasn't been checked.
pub fn assurances(it: Suggestion) -> List<Assurance> {
  needs = it.scene.meeting.needs
  speakers = every_speaker(it.seating.speakers.size)
  focal = focal_things(it.scene)
  angle = words.degrees(it.seating.fan(it.scene).width())
  farthest = meters(farthest_face(it.seating))

  var lines = List<Assurance>()
  lines.push(Assurance {
    topic: :sightlines,
    text: "You have a clear view of {listed([speakers] + focal)}.",
  })

  if not focal.is_empty() {
    lines.push(Assurance {
      topic: :angle,
      text: "It takes {angle} of your {needs.angle.degrees}° to see {listed(focal)}.",
    })
  }

  lines.push(Assurance {
    topic: :distance,
    text: "The farthest face that you need is {farthest} away, and your limit is {meters(F64(needs.reach))}.",
  })

  lines.push(Assurance {
    topic: :light,
    text: "No face that you need is in shadow or against a bright window.",
  })

  if needs.has_interpreter and needs.signs {
    who = if it.seating.interpreters.size == 1 {
      "The interpreter has"
    } else {
      "Both interpreters have"
    }

    lines.push(Assurance { topic: :signing, text: "{who} a clear, well-lit view of you." })
  }

  in_profile = speakers_in_profile(it.seating)
  if not in_profile.is_empty() {
    lines.push(Assurance {
      topic: :profile,
      text: "You'd see {those_in(:speaker, in_profile)} from the side.",
    })
  }

  lines
}
