const tuesday = Date.of(2027, 1, 12) else panic("that's a date")

test "the latest and longest meeting keeps all of its three hours" {
  asked = Request { day: tuesday, start: 17 * 60 + 30, length: 180, has_presentation: false }
  expect asked.meeting(usual_needs) == Meeting {
    head_count: 7,
    speakers: 6,
    has_presentation: false,
    day: :tuesday,
    period: Period { start: 17 * 60 + 30, end: 20 * 60 + 30 },
    needs: usual_needs,
  }
}

test "as many speak as she says, up to everyone but her" {
  speakers = [1, 5, 6, 7, 15].map(
    count => Request { day: tuesday, head_count: 7, speakers: count }.meeting(usual_needs).speakers
  )
  expect speakers == [1, 5, 6, 6, 6]
}
