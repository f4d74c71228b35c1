import ./meeting { Meeting, Needs }
import ./room { Room }
import ./geometry { Arrow, Span }
import ./samples { at, discussion, facing_north, facing_south, hall, interpreted }
import ./sight { Team }

// The speakers are 500 cm and 200 cm away, and the screen reaches 11.31° to each side.
const seated = Seating {
  viewer: facing_north(400, 500),
  interpreters: [],
  speakers: [facing_south(100, 100), facing_south(600, 500)],
  listeners: [facing_north(800, 800), facing_north(1400, 800)],
}

const talk = Scene { room: hall([]), meeting: discussion(3) }

test "effort is a point for each 10 cm to the farthest face, and one for each degree of spread" {
  no_slides = Scene { ..talk, meeting: Meeting { ..talk.meeting, has_presentation: false } }
  expect effort(no_slides, seated).to_fixed(2) == "50.00"
  expect effort(talk, seated).to_fixed(2) == "72.62"
}

test "the interpreter counts toward both the distance and the spread" {
  // They're 600 cm away, and their near shoulder is atan(500 / 340), or 55.78°, to her right.
  with_interpreter = Seating { ..seated, interpreters: [facing_south(880, 140)] }
  expect farthest_face(with_interpreter) == 600.0
  expect with_interpreter.fan(talk).spread().to_fixed(2) == "67.09"
  expect effort(talk, with_interpreter).to_fixed(2) == "127.09"
}

test "a caption display widens the spread only if she uses captions" {
  // Its far edge is 45° to her right.
  plan = Room { ..talk.room, caption_display: Span { from: at(700, 0), to: at(900, 0) } }
  captioned = discussion(3, needs: Needs { ..interpreted, has_captions: true })
  expect seated.fan(Scene { ..talk, room: plan }).spread().to_fixed(2) == "22.62"
  expect seated.fan(Scene { room: plan, meeting: captioned }).spread().to_fixed(2) == "56.31"
}

fn long_turn_in(scene: Scene, viewer: Chair, interpreters: Team) -> F64? {
  long_turn(viewer, scene.fan(viewer.at, interpreters))
}

test "a turn is long past 60°, to either side, and whichever way her chair faces" {
  // She looks due north at the screen. These chairs face 59.98°, 60.01° and 135° from that.
  for side in [1, -1] {
    turns = [(1731, -1000), (1733, -1000), (100, 100)].map(((x, y)) => {
      viewer = Chair { ..seated.viewer, facing: Arrow { x: side * x, y } }
      long_turn_in(talk, viewer, []).map(it => it.to_fixed(2))
    })

    expect turns == [none, some("60.01"), some("135.00")]
  }

  // Her chair and her gaze are 45° to either side of due south, where bearings start over.
  no_slides = Scene { ..talk, meeting: Meeting { ..talk.meeting, has_presentation: false } }
  viewer = Chair { ..seated.viewer, facing: Arrow { x: 100, y: 100 } }
  expect long_turn_in(no_slides, viewer, [facing_north(200, 700)])?.to_fixed(2) == "90.00"
  expect long_turn_in(no_slides, viewer, [facing_north(380, 700)]) is none
  expect long_turn_in(no_slides, viewer, []) is none
}

test "her turn is to the middle of the whole fan" {
  // The fan runs from 11.31° left of north to 55.78° right of it, and her chair faces west.
  viewer = Chair { ..seated.viewer, facing: Arrow { x: -100, y: 0 } }
  expect long_turn_in(talk, viewer, [facing_south(880, 140)])?.to_fixed(2) == "112.24"
}
