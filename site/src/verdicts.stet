// The sentences that sum up a room on its card and its banner, or a chair that she tries.
import ./burden { farthest_face, long_turn }
import ./finder { Finding }
import ./problems { main_obstacle }
import ./suggestion { Suggestion }
import ./trial { Showing }
import ./words { blinds, degrees, meters }

// What the shortlist says under a room's name.
pub fn summary(finding: Finding) -> Text {
  scene = finding.scene
  match finding.verdict {
    :works(found) if scene.closed_blinds.is_empty() => "Take chair {found.seating.viewer.number}. Every speaker is within {meters(farthest_face(found.seating))}.{turn_warning(found)}"
    :works(found) => "Close {blinds(scene.closed_blinds)}, then take chair {found.seating.viewer.number}.{turn_warning(found)}"
    :too_small =>
      "It has {scene.room.chairs.size} chairs, and you need {scene.meeting.chairs_needed()}."
    :booked(booking) => "Booked {booking.period.label()}: {booking.title}."
    :no_clear_seat(tried) => "It's free, but {main_obstacle(scene, tried)}."
  }
}

// What the banner says during a trial.
pub fn trial_verdict(shown: Showing) -> Text {
  closed = shown.scene.closed_blinds
  condition = if closed.is_empty() { "" } else { ", with {blinds(closed)} closed" }
  match shown.outcome {
    :clear(found) => "Chair {found.seating.viewer.number} works{condition}.{turn_warning(found)}"
    :flawed(tried) => "Chair {tried.viewer.number} doesn't work, however the others sit."
    :unused => ""
  }
}

// A sentence to end with, if she'd have a long turn.
fn turn_warning(found: Suggestion) -> Text {
  turn = long_turn(found.seating.viewer, found.seating.fan(found.scene)) else return ""
  " You'd sit turned {degrees(turn)}."
}
