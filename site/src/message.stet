// A message for whoever organizes the meeting, so that she needn't explain it all again.
import ./spare { spare_chair }
import ./suggestion { Suggestion }
import ./words { any_of, blinds, numbers }

pub fn message(it: Suggestion, day: Str) -> Text {
  (plan, seated, spare) = (it.scene.room, it.seating, spare_chair(it))
  empty = plan.chairs.filter(chair => seated.role_with(spare, chair) is none)

  var points: List<Text> = ["I'll sit in {numbers([seated.viewer])}."]
  if not seated.interpreters.is_empty() {
    who = if seated.interpreters.size == 1 { "interpreter needs" } else { "interpreters need" }
    points.push("The {who} {numbers(seated.interpreters)}.")
  }

  points.push("Anyone who will speak should take {any_of(seated.speakers)}.")
  if not seated.listeners.is_empty() {
    points.push("Anyone else should take {any_of(seated.listeners)}.")
  }

  if spare is some(chair) {
    points.push("If one more person comes to listen, they can take {numbers([chair])}.")
  }

  if not empty.is_empty() { points.push("Please leave {numbers(empty)} empty.") }
  if not it.scene.closed_blinds.is_empty() {
    points.push("Please close {blinds(it.scene.closed_blinds)}.")
  }

  if it.scene.meeting.needs.has_captions {
    screen = if plan.caption_display is none { "main screen" } else { "caption display" }
    points.push("Please show captions on the {screen}.")
  }

  """
    Could we meet in {plan.name} on {day}, {it.scene.meeting.period.label()}? I follow meetings by sight, and this seating lets me see everyone who speaks.

    {points.map(point => "- {point}").join("\n")}
    """
}
