// The page's sentences about rooms and seatings.
import ./finder { Finding }
import ./measures { farthest_face }
import ./meeting { Meeting }
import ./room { Wall }

// Figures are rounded up, so that nothing sounds easier to see than it is.
fn rounded_up(figure: F64) -> F64 { figure.round_to(6).ceil() }

pub fn meters(centimeters: F64) -> Text {
  "{(rounded_up(centimeters / 10.0) / 10.0).to_fixed(1)} m"
}

pub fn degrees(angle: F64) -> Text { "{rounded_up(angle).to_fixed(0)}°" }

pub fn duration(minutes: Int) -> Text {
  if minutes < 60 { return "{minutes} minutes" }
  if minutes % 60 == 30 {
    "{minutes / 60}½ hours"
  } else {
    (minutes / 60).with_noun("hour", "hours")
  }
}

// As in "1, 2 and 5".
pub fn listed(items: [Text]) -> Text {
  last = items.last() else return ""
  if items.size == 1 { last } else { "{items[..items.size - 1].join(", ")} and {last}" }
}

// As in "the east and south blinds".
pub fn blinds(walls: [Wall]) -> Text {
  "the {listed(walls.map(wall => "{wall.name}"))} {if walls.size == 1 { "blind" } else { "blinds" }}"
}

// What the shortlist says under a room's name.
pub fn summary(finding: Finding, meeting: Meeting) -> Text {
  match finding.verdict {
    :works(offer) if offer.blinds().is_empty() => {
      best = offer.best.seating
      "Take chair {best.viewer.number}. Every face is within {meters(farthest_face(best))}."
    }
    :works(offer) =>
      "Close {blinds(offer.blinds())}, then take chair {offer.best.seating.viewer.number}."
    :too_small =>
      "It has {finding.room.chairs.size} chairs, and you need {meeting.chairs_needed()}."
    :booked(booking) => "Booked {booking.period.label()}: {booking.title}."
    :no_clear_seat => "It's free, but no chair has a clear view."
  }
}

expect [30, 60, 90, 120].map(duration) == ["30 minutes", "1 hour", "1½ hours", "2 hours"]
expect [380.0, 380.5].map(meters) == ["3.8 m", "3.9 m"]
expect blinds([:east]) == "the east blind"
expect blinds([:east, :south, :west]) == "the east, south and west blinds"
