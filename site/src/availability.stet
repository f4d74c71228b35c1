// How one room would suit the same meeting at each other time of the day.
import ./finder { fewest_blinds, it_is_large_enough, works_with }
import ./meeting { Meeting }
import ./request { Start, starts }
import ./room { Room, Wall }
import ./schedule { Period, clash, is_free }

pub table Standing | label: Str {
  ready            | "works"
  with_blinds      | "works with a blind closed"
  unsuitable       | "doesn't work"
  booked           | "booked"
}

pub data Slot { start: Start, standing: Standing }

spec fn is_true_of(standing: Standing, room: Room, meeting: Meeting) -> Bool {
  opaque

  can_work = any blinds: List<Wall> { works_with(room, meeting, blinds) }

  match standing {
    :ready => works_with(room, meeting, [])
    :with_blinds => can_work and not works_with(room, meeting, [])
    :unsuitable => not can_work
    :booked => not is_free(room.diary, meeting.day, meeting.period)
  }
}

pub fn day_in(room: Room, meeting: Meeting) -> List<Slot> {
  // Each mark is true of the same meeting, moved to that time.
  claim result.map(slot => slot.start) == starts
  claim every slot in result {
    every period: Period {
      if period.start == slot.start
          and period.end - period.start == meeting.period.end - meeting.period.start {
        is_true_of(slot.standing, room, Meeting { ..meeting, period })
      }
    }
  }

  length = meeting.period.end - meeting.period.start
  starts.map(start => {
    period = Period { start, end: start + length }
    Slot { start, standing: standing_of(room, Meeting { ..meeting, period }) }
  })
}

fn standing_of(room: Room, meeting: Meeting) -> Standing {
  claim is_true_of(result, room, meeting)

  prove every blinds: List<Wall> {
    if works_with(room, meeting, blinds) { room.chairs.size >= meeting.chairs_needed() }
  } by {
    it_is_large_enough(room, meeting, blinds)
  }

  if room.chairs.size < meeting.chairs_needed() { return :unsuitable }
  if clash(room.diary, meeting.day, meeting.period) is not none { return :booked }
  blinds = fewest_blinds(room, meeting) else return :unsuitable
  if blinds.is_empty() { :ready } else { :with_blinds }
}

// The closest start at which the room works. Of two that are as close, it's the later.
pub fn nearest_working(slots: [Slot], wanted: Int) -> Start? {
  working = slots.filter(slot => slot.standing is :ready | :with_blinds).map(slot => slot.start)
  working.min_by(start => ((start - wanted).abs(), -start))
}
