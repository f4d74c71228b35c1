import random
import ./building { rooms }
import ./finder { judge }
import ./meeting { Meeting, Needs }
import ./room { Room }
import ./samples {
  any_meeting, at, discussion, facing_north, facing_south, hall, interpreted, room_named, signing,
  unaided,
}
import ./search { best_seating }

const her = facing_north(400, 500)
const interpreter = facing_south(550, 250)
const speaker = facing_south(200, 300)

// She's in chair 1, the interpreter in 2 and the speaker in 3. The rest are empty.
fn spare_in(plan: Room, asked: Meeting = discussion(2)) -> Int? {
  seated = Seating {
    viewer: plan.chairs[0],
    interpreters: [plan.chairs[1]],
    speakers: [plan.chairs[2]],
    listeners: [],
  }

  found =
    Suggestion.of(Scene { room: plan, meeting: asked }, seated) else panic("the seating works")
  spare_chair(found)?.number
}

fn with_empty(chairs: [Chair]) -> Room { hall([her, interpreter, speaker] + chairs) }

test "the spare is the empty chair that's farthest from the screen, in use or not" {
  plan = with_empty([facing_north(400, 650), facing_north(100, 600), facing_north(700, 100)])
  expect spare_in(plan) == 5
  expect spare_in(plan, asked: Meeting { ..discussion(2), has_presentation: false }) == 5
}

test "of two that are as far, it's the lower number, however the plan lists them" {
  // This screen's middle is at 399.5.
  plan = Room {
    ..with_empty([facing_north(100, 700), facing_north(699, 700)]),
    screen: Span { from: at(300, 0), to: at(499, 0) },
  }

  expect spare_in(plan) == 4
  expect spare_in(Room { ..plan, chairs: plan.chairs[..3] + plan.chairs[3..].reversed() }) == 4
}

test "there's no spare if every chair is taken" { expect spare_in(with_empty([])) is none }

test "a chair is passed over if a guest in it would hide a speaker, a hand or the screen" {
  corner = facing_south(100, 100)
  for in_the_way in [facing_south(300, 400), facing_south(547, 317), facing_south(400, 400)] {
    expect spare_in(with_empty([in_the_way])) is none
    expect spare_in(with_empty([in_the_way, corner])) == 5
  }
}

test "a guest may sit in front of a screen that isn't in use" {
  plan = with_empty([facing_south(400, 300)])
  talk = Meeting { ..discussion(2), has_presentation: false }
  captioned = Meeting { ..talk, needs: Needs { ..interpreted, has_captions: true } }
  expect spare_in(plan, asked: talk) == 4 and spare_in(plan, asked: captioned) is none
}

test "while she signs, a guest mustn't cover part of her" {
  // The last chair is clear of her view of the interpreter, but not of the view back.
  plan = hall([her, facing_south(400, 100), speaker, facing_south(433, 370)])
  silent = Meeting { ..discussion(2), has_presentation: false }
  signed = Meeting { ..silent, needs: signing }
  expect spare_in(plan, asked: silent) == 4 and spare_in(plan, asked: signed) is none
}

test "the largest meeting has a spare, since the guest isn't in the head count" {
  needs = Needs { ..unaided, reach: 800 }
  asked = Meeting { ..discussion(16, needs: needs), speakers: 1, has_presentation: false }
  found = judge(room_named("Hazel"), asked).suggestion() else panic("the room works")
  expect spare_chair(found) is not none
}

// The empty chairs, from the back of the room to the front.
fn from_the_back(found: Suggestion) -> List<Chair> {
  screen = found.scene.room.screen
  (x, y) = (F64(screen.from.x + screen.to.x) / 2.0, F64(screen.from.y + screen.to.y) / 2.0)
  found.scene.room.chairs
    .filter(chair => found.seating.role_in(chair) is none)
    .sorted_by(chair => -(F64(chair.at.x) - x).hypot(F64(chair.at.y) - y).round_to(6))
}

// Whether the page would accept the seating, had the guest been counted as a listener.
fn works_with_a_guest(found: Suggestion, chair: Chair) -> Bool {
  (scene, seated) = (found.scene, found.seating)
  larger = Meeting { ..scene.meeting, head_count: scene.meeting.head_count + 1 }
  joined = Seating { ..seated, listeners: seated.listeners + [chair] }
  Suggestion.of(Scene { ..scene, meeting: larger }, joined) is not none
}

test "in the real rooms, the spare is the hindmost chair that would work for one more listener" {
  set_time_limit(120s)
  var dice = random.new(1), at_the_back = 0, further_in = 0, refused = 0
  for _ in 0..60 {
    asked = any_meeting(edit dice)
    for plan in rooms.filter(it => it.chairs.size >= asked.chairs_needed()) {
      scene = Scene { room: copy plan, meeting: asked }
      for viewer in plan.chairs {
        seated = best_seating(scene, [viewer]) else continue
        found = Suggestion.of(scene, seated) else panic("the seating works")
        empty = from_the_back(found)
        spare = spare_chair(found)
        expect spare == empty.first_where(chair => works_with_a_guest(found, chair))

        if empty.is_empty() { continue }
        if spare is none {
          refused += 1
        } else if spare == empty[0] {
          at_the_back += 1
        } else {
          further_in += 1
        }
      }
    }
  }

  expect at_the_back > 100 and further_in > 10 and refused > 10
}
