// What the form holds about one meeting. Every value of it describes a meeting that makes sense.
import time { Date }
import ./meeting { HeadCount, Meeting, Needs }
import ./schedule { Period, weekday_of }

const first_start = 8 * 60
const last_start = 17 * 60 + 30

pub type Start = Int where first_start <= it <= last_start
pub type Length = Int where 30 <= it <= 180
pub type SpeakerCount = Int where it >= 1

pub const starts: List<Start> = List.filled_by(20, i => first_start + 30 * i)
pub const lengths: List<Length> = [30, 60, 90, 120, 180]

pub const usual_needs = Needs {
  has_interpreter: true,
  has_captions: true,
  angle: :deg_60,
  reach: 500,
}

pub data Request {
  day: Date,
  start: Start = 9 * 60 + 30,
  length: Length = 60,
  head_count: HeadCount = 7,
  // This is none if everyone may speak.
  speakers: SpeakerCount? = none,
  has_presentation: Bool = true,
  has_two_interpreters: Bool = false,
}

// A number of speakers that was chosen for a larger meeting may now be everyone.
pub fn Request.few_speakers(self) -> SpeakerCount? {
  count = try @speakers
  if count < @head_count - 1 { count } else { none }
}

pub fn Request.meeting(self, needs: Needs) -> Meeting {
  // The meeting that's judged is the one on the form, in every part.
  claim result.period.start == @start and result.period.end == @start + @length
  claim result.day == weekday_of(@day)
  claim result.head_count == @head_count and result.has_presentation == @has_presentation
  claim result.has_two_interpreters == @has_two_interpreters
  claim result.speakers == min(@speakers else @head_count, @head_count - 1)
  claim result.needs == needs
  claim never panics

  Meeting {
    head_count: @head_count,
    speakers: @few_speakers() else @head_count - 1,
    has_presentation: @has_presentation,
    has_two_interpreters: @has_two_interpreters,
    day: weekday_of(@day),
    period: Period { start: @start, end: @start + @length },
    needs,
  }
}
