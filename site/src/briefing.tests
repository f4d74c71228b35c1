import ./meeting { Meeting }
import ./samples { discussion, facing_north, facing_south, hall }
import ./seating { Seating }
import ./room { Chair }
import ./sight { Scene }

// What the notes add to their usual four lines. She sits at (400, 500), facing north.
fn extra_lines(
  interpreter: Chair,
  speakers: List<Chair>,
  listeners: List<Chair> = [],
) -> List<Text> {
  plan = hall([facing_north(400, 500), interpreter] + speakers + listeners)
  asked = Meeting {
    ..discussion(plan.chairs.size - 1),
    speakers: speakers.size,
    has_presentation: false,
  }

  seated = Seating {
    viewer: plan.chairs[0],
    interpreters: [plan.chairs[1]],
    speakers: plan.chairs[2..2 + speakers.size],
    listeners: plan.chairs[2 + speakers.size..],
  }

  found =
    Suggestion.of(Scene { room: plan, meeting: asked }, seated) else panic("the seating works")
  assurances(found)[4..].map(line => line.text)
}

const ahead = facing_south(400, 200)

test "a speaker is seen from the side once their chair faces more than 80° from her" {
  // At 200 cm to one side, 80° is 35.3 cm ahead.
  for x in [200, 600] {
    expect extra_lines(ahead, [facing_south(x, 464)]).is_empty()
    expect extra_lines(ahead, [facing_south(x, 465)])
      == ["You'd see the speaker in chair 3 from the side."]
  }
}

test "all the speakers in profile are named in one line, and no others" {
  expect extra_lines(ahead, [
    facing_north(200, 500), facing_south(600, 300), facing_north(600, 500),
  ]) == ["You'd see the speakers in chairs 3 and 5 from the side."]
}

test "it's never said of the interpreter or a listener" {
  expect extra_lines(facing_north(200, 500), [ahead], listeners: [facing_north(600, 500)])
    .is_empty()
}
