// How one room would suit the same meeting at each other time of the day.
import ./finder { judge }
import ./meeting { Meeting }
import ./request { Start, starts }
import ./room { Room }
import ./schedule { Period }

pub table Standing | label: Str {
  ready            | "works"
  with_blinds      | "works with a blind closed"
  unsuitable       | "doesn't work"
  booked           | "booked"
}

pub data Slot { start: Start, standing: Standing }

pub fn day_in(room: Room, meeting: Meeting) -> List<Slot> {
  length = meeting.period.end - meeting.period.start
  starts.map(start => {
    finding = judge(room, Meeting { ..meeting, period: Period { start, end: start + length } })
    standing: Standing = match finding.verdict {
      :works(_) if finding.scene.closed_blinds.is_empty() => :ready
      :works(_) => :with_blinds
      :booked(_) => :booked
      :too_small | :no_clear_seat(_) => :unsuitable
    }

    Slot { start, standing }
  })
}

// The closest start at which the room works. Of two that are as close, it's the later.
pub fn nearest_working(slots: [Slot], wanted: Int) -> Start? {
  working = slots.filter(slot => slot.standing is :ready | :with_blinds).map(slot => slot.start)
  working.min_by(start => ((start - wanted).abs(), -start))
}
