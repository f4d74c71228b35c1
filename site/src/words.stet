// The page's sentences about rooms and seatings.
import ./burden { farthest_face, long_turn }
import ./finder { Finding }
import ./problems { main_obstacle }
import ./room { Wall }
import ./suggestion { Suggestion }
import ./trial { Showing }

// Figures are rounded up, so that nothing sounds easier to see than it is.
fn rounded_up(figure: F64) -> F64 { figure.round_to(6).ceil() }

pub fn meters(centimeters: F64) -> Text {
  "{(rounded_up(centimeters / 10.0) / 10.0).to_fixed(1)} m"
}

pub fn degrees(angle: F64) -> Text { "{rounded_up(angle).to_fixed(0)}°" }

pub fn duration(minutes: Int) -> Text {
  if minutes < 60 { return "{minutes} minutes" }
  if minutes % 60 == 30 {
    "{minutes / 60}½ hours"
  } else {
    (minutes / 60).with_noun("hour", "hours")
  }
}

pub fn capitalized(text: Str) -> Text { text[..1].upper_ascii() + text[1..] }

// As in "1, 2 and 5".
pub fn listed(items: [Text], joiner: Str = "and") -> Text {
  last = items.last() else return ""
  if items.size == 1 { last } else { "{items[..items.size - 1].join(", ")} {joiner} {last}" }
}

// As in "the east and south blinds".
pub fn blinds(walls: [Wall]) -> Text {
  "the {listed(walls.map(wall => "{wall.name}"))} {if walls.size == 1 { "blind" } else { "blinds" }}"
}

// A sentence to end with, if she'd have a long turn.
fn turn_warning(found: Suggestion) -> Text {
  turn = long_turn(found.seating.viewer, found.seating.fan(found.scene)) else return ""
  " You'd sit turned {degrees(turn)}."
}

// What the shortlist says under a room's name.
pub fn summary(finding: Finding) -> Text {
  scene = finding.scene
  match finding.verdict {
    :works(found) if scene.closed_blinds.is_empty() => "Take chair {found.seating.viewer.number}. Every speaker is within {meters(farthest_face(found.seating))}.{turn_warning(found)}"
    :works(found) => "Close {blinds(scene.closed_blinds)}, then take chair {found.seating.viewer.number}.{turn_warning(found)}"
    :too_small =>
      "It has {scene.room.chairs.size} chairs, and you need {scene.meeting.chairs_needed()}."
    :booked(booking) => "Booked {booking.period.label()}: {booking.title}."
    :no_clear_seat(tried) => "It's free, but {main_obstacle(scene, tried)}."
  }
}

pub fn trial_verdict(shown: Showing) -> Text {
  closed = shown.scene.closed_blinds
  condition = if closed.is_empty() { "" } else { ", with {blinds(closed)} closed" }
  match shown.outcome {
    :clear(found) => "Chair {found.seating.viewer.number} works{condition}.{turn_warning(found)}"
    :flawed(tried) => "Chair {tried.viewer.number} doesn't work, however the others sit."
    :unused => ""
  }
}

expect [30, 60, 90, 120].map(duration) == ["30 minutes", "1 hour", "1½ hours", "2 hours"]
expect [380.0, 380.5].map(meters) == ["3.8 m", "3.9 m"]
expect blinds([:east]) == "the east blind"
expect blinds([:east, :south, :west]) == "the east, south and west blinds"
