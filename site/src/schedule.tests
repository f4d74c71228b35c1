fn january(day: Int) -> Date { Date.of(2027, 1, day) else panic("January has no such day") }

const review = Booking { title: "Review", days: [:monday], period: Period { start: 600, end: 660 } }

test "a meeting may touch a booking, but not share a minute with it" {
  expect clash([review], :monday, Period { start: 540, end: 600 }) is none
  expect clash([review], :monday, Period { start: 660, end: 720 }) is none
  expect clash([review], :monday, Period { start: 540, end: 601 }) == review
  expect clash([review], :monday, Period { start: 659, end: 720 }) == review
  expect clash([review], :monday, Period { start: 540, end: 720 }) == review
  expect clash([review], :tuesday, review.period) is none
  expect clash([], :monday, review.period) is none
}

test "each date falls on its own day of the week" {
  days = [11, 12, 13, 14, 15, 16, 17].map(day => weekday_of(january(day)).name)
  expect days.join(" ") == "monday tuesday wednesday thursday friday saturday sunday"
}

test "the next working day skips the weekend" {
  expect weekday_of(january(10)) == :sunday and weekday_of(january(11)) == :monday
  expect next_working_day(january(7)) == january(8)
  for day in 8..=10 { expect next_working_day(january(day)) == january(11) }
}

expect Period { start: 545, end: 810 }.label() == "9:05–13:30"
