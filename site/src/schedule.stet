// Times of day, and the bookings that make a room unavailable.
import time { Date }

// Minutes since midnight.
pub type Minute = Int where 0 <= it <= 24 * 60

// A period ends just before its `end`, so one meeting can start as another finishes.
pub data Period { start: Minute, end: Minute } where start < end

pub type Weekday = monday | tuesday | wednesday | thursday | friday | saturday | sunday

// The made-up diary repeats every week.
pub data Booking { title: Text, days: List<Weekday>, period: Period }

pub fn weekday_of(day: Date) -> Weekday { Weekday.all[day.weekday() - 1] }

pub fn next_working_day(today: Date) -> Date {
  days = match weekday_of(today) {
    :friday => 3
    :saturday => 2
    else => 1
  }

  today.plus_days(days) else today
}

pub fn Period.has(self, minute: Int) -> Bool { @start <= minute < @end }

pub fn Period.overlaps(self, other: Period) -> Bool {
  claim result == any minute in @start..@end { other.has(minute) }

  first_shared = max(@start, other.start)
  @has(first_shared) and other.has(first_shared)
}

// The first booking in the diary that would clash with a meeting.
pub fn clash(diary: [Booking], day: Weekday, period: Period) -> Booking? {
  claim (result is none) == is_free(diary, day, period)
  claim if result is some(booking) {
    diary.has(booking) and booking.days.has(day) and period.overlaps(booking.period)
  }

  diary.first_where(booking => booking.days.has(day) and period.overlaps(booking.period))
}

// Nobody else has the room for even a minute of the period.
pub spec fn is_free(diary: [Booking], day: Weekday, period: Period) -> Bool {
  every booking in diary {
    every minute in period.start..period.end {
      not (booking.days.has(day) and booking.period.start <= minute < booking.period.end)
    }
  }
}

pub fn clock_time(minute: Minute) -> Text { "{minute / 60}:{(minute % 60).zero_pad(2)}" }

pub fn Period.label(self) -> Text { "{clock_time(@start)}–{clock_time(@end)}" }
