import ./meeting { Meeting, Needs }
import ./room { Room }
import ./samples { disc, discussion, facing_north, facing_south, hall }
import ./schedule { Booking }
import ./seating { Fault, Unseen }

const six_chairs = hall([
  facing_north(400, 500),
  facing_south(550, 250),
  facing_south(200, 300),
  facing_south(300, 400),  // This is between the first chair and the third.
  facing_south(400, 200),  // This is in front of the screen.
  facing_south(700, 450),
])

const scene = Scene { room: six_chairs, meeting: Meeting { ..discussion(3), speakers: 1 } }

fn chair(number: Int) -> Chair { six_chairs.chairs[number - 1] }

const sound = Seating {
  viewer: chair(1),
  interpreters: [chair(2)],
  speakers: [chair(3)],
  listeners: [chair(6)],
}

test "empty chairs are in nobody's way" {
  expect sound.faults(scene).is_empty()
  expect Suggestion.of(scene, sound) is not none
}

test "someone who only listens can still hide a speaker or the screen" {
  for (number, subject) in [(4, seating.Subject.speaker(chair(3))), (5, :screen(:presentation))] {
    crowded = Seating { ..sound, listeners: [chair(number)] }
    expect crowded.faults(scene) == [Fault { subject, trouble: :behind_person }]
    expect Suggestion.of(scene, crowded) is none
  }
}

test "a speaker or a listener who covers just the interpreter's hand spoils the seating" {
  // They're 32 cm from the line to the interpreter's face, which leaves that in view.
  beside = hall([chair(1), facing_south(400, 100), facing_south(432, 200), chair(3)])
  [viewer, signer, near, far] = beside.chairs else panic("there are four")
  talk = Scene { room: beside, meeting: Meeting { ..scene.meeting, has_presentation: false } }
  for (speaker, listener) in [(near, far), (far, near)] {
    seated = Seating { viewer, interpreters: [signer], speakers: [speaker], listeners: [listener] }
    expect seated.faults(talk)
      == [Fault { subject: :interpreter(signer), trouble: :hand_behind_person }]
    expect Suggestion.of(talk, seated) is none
  }

  // A speaker's hands needn't be seen.
  swapped = Seating { viewer, interpreters: [far], speakers: [signer], listeners: [near] }
  expect Suggestion.of(talk, swapped) is not none
}

test "a listener needn't be seen" {
  pillared = Scene { ..scene, room: Room { ..six_chairs, pillars: [disc(550, 475, 25)] } }
  expect Suggestion.of(pillared, sound) is not none
  expect Suggestion.of(pillared, Seating { ..sound, speakers: [chair(6)], listeners: [chair(3)] })
    is none
}

test "an interpreter who's in plain view, but far from the screen, isn't enough" {
  wide = Seating { ..sound, interpreters: [chair(6)], listeners: [chair(2)] }
  expect wide.faults(scene).is_empty()
  expect Suggestion.of(scene, wide) is none
}

test "nobody is left standing, shares a chair or brings their own" {
  for broken in [
    Seating { ..sound, interpreters: [] },
    Seating { ..sound, listeners: [] },
    Seating { ..sound, listeners: [chair(3)] },
    Seating { ..sound, listeners: [chair(2)] },
    Seating { ..sound, listeners: [facing_north(100, 700)] },
  ] {
    expect not broken.seats_everyone(scene)
    expect Suggestion.of(scene, broken) is none
  }
}

test "a booked room is never suggested" {
  booking = Booking { title: "Review", days: [:monday], period: scene.meeting.period }
  expect Suggestion.of(Scene { ..scene, room: Room { ..six_chairs, diary: [booking] } }, sound)
    is none
}

// What's wrong with seating two interpreters in these chairs, when there are no screens.
fn with_two(first: Chair, second: Chair) -> (List<Fault>, Bool) {
  plan = hall([chair(1), chair(6), first, second])
  meeting = Meeting { ..discussion(2), has_presentation: false, has_two_interpreters: true }
  talk = Scene { room: plan, meeting }
  seated = Seating {
    viewer: plan.chairs[0],
    interpreters: plan.chairs[2..],
    speakers: [plan.chairs[1]],
    listeners: [],
  }

  (seated.faults(talk), Suggestion.of(talk, seated) is not none)
}

test "either interpreter can hide the other's face or hand" {
  far = facing_south(400, 100)
  expect with_two(far, facing_south(436, 200)) == ([], true)
  for (x, trouble) in [(410, sight.Trouble.behind_person), (432, :hand_behind_person)] {
    near = facing_south(x, 200)
    expect with_two(far, near)
      == ([Fault { subject: :interpreter(Chair { ..far, number: 3 }), trouble }], false)
    expect with_two(near, far)
      == ([Fault { subject: :interpreter(Chair { ..far, number: 4 }), trouble }], false)
  }
}

test "both interpreters have to fit in her angle together, and each has a chair of their own" {
  // At 280 cm ahead, where their near shoulders are, 30° is 161.7 cm across.
  expect with_two(facing_south(259, 200), facing_south(541, 200)) == ([], true)
  expect with_two(facing_south(258, 200), facing_south(542, 200)) == ([], false)
  expect not with_two(facing_south(400, 200), facing_south(400, 200)).1

  two = Scene { ..scene, meeting: Meeting { ..scene.meeting, has_two_interpreters: true } }
  expect Suggestion.of(two, sound) is none
  expect Suggestion.of(two, Seating { ..sound, interpreters: [chair(2), chair(2)] }) is none
}

test "while she signs, nobody may cover part of her, not even the other interpreter" {
  // The near chair is clear of her view of the far one, but not of the view back.
  plan = hall([chair(1), facing_south(400, 100), facing_south(433, 370), chair(3), chair(6)])
  [viewer, far, near, left, right] = plan.chairs else panic("there are five")
  one = Seating { viewer, interpreters: [far], speakers: [left], listeners: [right] }
  for seated in [
    Seating { ..one, speakers: [near] },
    Seating { ..one, listeners: [near] },
    Seating { ..one, interpreters: [far, near] },
    Seating { ..one, interpreters: [near, far] },
  ] {
    has_two_interpreters = seated.interpreters.size == 2
    silent = Meeting { ..scene.meeting, has_presentation: false, has_two_interpreters }
    expect Suggestion.of(Scene { room: plan, meeting: silent }, seated) is not none

    signed = Scene {
      room: plan,
      meeting: Meeting { ..silent, needs: Needs { ..silent.needs, signs: true } },
    }

    expect seated.unseen(signed) == [Unseen { interpreter: far, hindrance: :person }]
    expect Suggestion.of(signed, seated) is none
    expect has_two_interpreters or Suggestion.of(signed, one) is not none
  }
}
