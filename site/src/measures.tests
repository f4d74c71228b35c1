import ./meeting { Meeting, Needs }
import ./room { Room }
import ./geometry { Span }
import ./samples { at, discussion, facing_north, facing_south, hall, signing }

// The speakers are 500 cm and 200 cm away, and the screen reaches 11.31° to each side.
const seated = Seating {
  viewer: facing_north(400, 500),
  interpreter: none,
  speakers: [facing_south(100, 100), facing_south(600, 500)],
  listeners: [facing_north(800, 800), facing_north(1400, 800)],
}

const talk = Scene { room: hall([]), meeting: discussion(3) }

test "effort is a point for each 10 cm to the farthest face, and one for each degree of spread" {
  no_slides = Scene { ..talk, meeting: Meeting { ..talk.meeting, has_presentation: false } }
  expect effort(no_slides, seated).to_fixed(2) == "50.00"
  expect effort(talk, seated).to_fixed(2) == "72.62"
}

test "the interpreter counts toward both the distance and the spread" {
  // They're 600 cm away, and their near shoulder is atan(500 / 340), or 55.78°, to her right.
  interpreted = Seating { ..seated, interpreter: facing_south(880, 140) }
  expect farthest_face(interpreted) == 600.0
  expect spread(talk, interpreted).to_fixed(2) == "67.09"
  expect effort(talk, interpreted).to_fixed(2) == "127.09"
}

test "a caption display widens the spread only if she uses captions" {
  // Its far edge is 45° to her right.
  plan = Room { ..talk.room, caption_display: Span { from: at(700, 0), to: at(900, 0) } }
  captioned = discussion(3, needs: Needs { ..signing, has_captions: true })
  expect spread(Scene { ..talk, room: plan }, seated).to_fixed(2) == "22.62"
  expect spread(Scene { room: plan, meeting: captioned }, seated).to_fixed(2) == "56.31"
}
