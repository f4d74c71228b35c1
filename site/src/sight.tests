import ./meeting { Needs }
import ./samples {
  at, disc, discussion, east_window, facing_north, facing_south, hall, interpreted, signing,
}
import ./schedule { Period }

const viewer = facing_north(400, 500)

fn scene_in(room: Room) -> Scene { Scene { room, meeting: discussion(2) } }

test "a pillar that would hide just the edge of a face is in the way" {
  speaker = facing_south(400, 100)
  grazing = scene_in(Room { ..hall([]), pillars: [disc(437, 300, 30)] })
  aside = scene_in(Room { ..hall([]), pillars: [disc(438, 300, 30)] })
  expect grazing.speaker_trouble(viewer, speaker) == :behind_pillar
  expect grazing.interpreter_trouble(viewer, speaker) == :behind_pillar
  expect aside.speaker_trouble(viewer, speaker) is none
  expect aside.screen_trouble(viewer, aside.room.screen) == :behind_pillar
}

test "a pillar that covers any of the interpreter is in the way, with no margin to spare" {
  // Halfway there, the line to their side is 10.01 cm out, and the pillar reaches 30.04 cm.
  signer = facing_south(400, 100)
  for (x, trouble) in [(440, some(Trouble.hand_behind_pillar)), (441, none)] {
    scene = scene_in(Room { ..hall([]), pillars: [disc(x, 300, 30)] })
    expect scene.interpreter_trouble(viewer, signer) == trouble
    expect scene.speaker_trouble(viewer, signer) is none
  }
}

test "a face has to be within reach, in front of her and turned her way" {
  scene = scene_in(hall([]))
  expect scene.speaker_trouble(viewer, facing_south(700, 100)) is none
  expect scene.speaker_trouble(viewer, facing_south(701, 100)) == :too_far
  expect scene.speaker_trouble(viewer, facing_north(400, 700)) == :behind_viewer
  expect scene.speaker_trouble(viewer, facing_north(400, 300)) == :turned_away
  expect scene.speaker_trouble(viewer, facing_north(470, 500)) is none
}

test "she turns up to 110° to see a speaker, and a speaker's chair may face 110° from her" {
  // At 200 cm to one side, 110° is 72.8 cm back.
  scene = scene_in(hall([]))
  for x in [200, 600] {
    expect scene.speaker_trouble(viewer, facing_north(x, 572)) is none
    expect scene.speaker_trouble(viewer, facing_north(x, 573)) == :behind_viewer
    expect scene.interpreter_trouble(viewer, facing_north(x, 572)) is none
    expect scene.interpreter_trouble(viewer, facing_north(x, 573)) == :behind_viewer
    expect scene.speaker_trouble(viewer, facing_north(x, 428)) is none
    expect scene.speaker_trouble(viewer, facing_north(x, 427)) == :turned_away
  }
}

test "both edges of a screen have to be within 110° of the way she faces" {
  // These hang on the side walls, 400 cm away, where 110° is 145.6 cm back.
  scene = scene_in(hall([]))
  for (back, trouble) in [(645, none), (646, some(Trouble.behind_viewer))] {
    expect scene.screen_trouble(viewer, Span { from: at(800, 400), to: at(800, back) }) == trouble
    expect scene.screen_trouble(viewer, Span { from: at(0, back), to: at(0, 400) }) == trouble
  }
}

test "an interpreter may take any chair that leaves room to sign" {
  scene = scene_in(hall([]))
  expect scene.interpreter_trouble(viewer, facing_north(400, 379)) is none
  expect scene.interpreter_trouble(viewer, facing_south(400, 380)) == :too_close
}

test "a face in a dark patch can't be read" {
  scene = scene_in(Room { ..hall([]), shadows: [disc(200, 200, 100)] })
  expect scene.speaker_trouble(viewer, facing_south(300, 200)) == :in_shadow
  expect scene.speaker_trouble(viewer, facing_south(301, 200)) is none
}

test "a window dazzles while the sun is on it, unless it has a blind that's closed" {
  speaker = facing_south(600, 400)
  open = scene_in(Room { ..hall([]), windows: [east_window(true)] })
  bare = scene_in(Room { ..hall([]), windows: [east_window(false)] })
  expect open.speaker_trouble(viewer, speaker) == :backlit(:east)
  expect open.speaker_trouble(viewer, facing_south(400, 300)) is none
  expect Scene { ..open, closed_blinds: [:east] }.speaker_trouble(viewer, speaker) is none
  expect Scene { ..open, closed_blinds: [:west] }.speaker_trouble(viewer, speaker) is not none
  expect Scene { ..bare, closed_blinds: [:east] }.speaker_trouble(viewer, speaker) is not none

  for (start, is_bright) in [(630, true), (660, false)] {
    meeting = Meeting { ..open.meeting, period: Period { start, end: start + 60 } }
    expect (Scene { ..open, meeting }.speaker_trouble(viewer, speaker) is not none) == is_bright
  }
}

test "a screen has to be ahead, nearly square on and large enough" {
  scene = scene_in(hall([]))
  small = Span { from: at(350, 0), to: at(450, 0) }
  expect scene.screen_trouble(viewer, small) is none
  expect scene.screen_trouble(facing_north(400, 501), small) == :too_far
  expect scene.screen_trouble(facing_south(400, 500), small) == :behind_viewer
  expect scene.screen_trouble(facing_north(573, 100), small) is none
  expect scene.screen_trouble(facing_north(574, 100), small) == :side_on
}

test "the viewing angle has to hold the interpreter and the far edge of each screen" {
  // The screen's west edge is 11.3° to her left, so the interpreter can reach 48.7° to her right.
  // That's 204.8 cm across at 180 cm ahead, where their near shoulder is.
  scene = scene_in(hall([]))
  expect scene.fits_angle(viewer.at, [facing_south(584, 300)])
  expect not scene.fits_angle(viewer.at, [facing_south(585, 300)])

  no_slides = Scene { ..scene, meeting: Meeting { ..scene.meeting, has_presentation: false } }
  expect no_slides.fits_angle(viewer.at, [facing_south(700, 500)])

  room = Room { ..hall([]), caption_display: Span { from: at(100, 0), to: at(200, 0) } }
  captioned = Scene {
    room,
    meeting: discussion(2, needs: Needs { ..interpreted, has_captions: true }),
  }

  expect not captioned.fits_angle(viewer.at, [facing_south(584, 300)])
  expect captioned.fits_angle(viewer.at, [facing_south(479, 300)])
}

test "while she signs, a pillar is in the interpreter's way just as it would be in hers" {
  // Halfway there it's her side that's covered. Close to the interpreter, it's the edge of her
  // face.
  interpreter = facing_south(400, 100)
  meeting = discussion(2, needs: signing)
  for (x, y) in [(440, 300), (437, 160)] {
    grazing = Room { ..hall([]), pillars: [disc(x, y, 30)] }
    aside = Room { ..hall([]), pillars: [disc(x + 1, y, 30)] }
    expect Scene { room: grazing, meeting }.hindrance(viewer, interpreter) == :pillar
    expect Scene { room: aside, meeting }.hindrance(viewer, interpreter) is none
    expect scene_in(grazing).hindrance(viewer, interpreter) is none
  }
}

test "while she signs, she mustn't be in a dark patch or in front of a bright window" {
  meeting = discussion(2, needs: signing)
  (her, west, north) = (facing_north(600, 400), facing_south(300, 450), facing_south(600, 100))
  dark = Scene { room: Room { ..hall([]), shadows: [disc(600, 500, 100)] }, meeting }
  expect dark.hindrance(her, north) == :shadow
  expect dark.hindrance(facing_north(600, 399), north) is none

  open = Scene { room: Room { ..hall([]), windows: [east_window(true)] }, meeting }
  expect open.hindrance(her, west) == :window(:east)
  expect open.hindrance(her, north) is none
  expect Scene { ..open, closed_blinds: [:east] }.hindrance(her, west) is none
}
