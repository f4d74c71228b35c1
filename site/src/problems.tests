import random
import ./briefing { assurances }
import ./building { rooms }
import ./finder { judge }
import ./geometry { Span }
import ./meeting { Meeting, Needs }
import ./models { fan_width_in, quoted }
import ./room { Room, Window }
import ./samples {
  any_meeting, at, disc, discussion, east_window, facing_north, facing_south, hall, interpreted,
  pair, signing,
}
import ./trial { Trial, show }

test "problems are grouped by kind, with the commonest first" {
  chairs = [
    facing_north(400, 500),
    facing_south(700, 400),
    facing_south(300, 400),
    facing_south(200, 300),
    facing_south(100, 200),
  ]
  plan = Room { ..hall(chairs), windows: [east_window(false)], pillars: [disc(400, 100, 20)] }
  scene = Scene { room: plan, meeting: discussion(4) }
  seated = Seating {
    viewer: plan.chairs[0],
    interpreters: [plan.chairs[1]],
    speakers: [plan.chairs[4], plan.chairs[2], plan.chairs[3]],
    listeners: [],
  }

  // The interpreter reaches 76.0° to her right, and the screen reaches 11.3° to her left.
  expect problems(scene, seated).map(it => "{it.heading}: {it.detail}") == [
    "Behind someone: the speakers in chairs 4 and 5",
    "Against the bright east window: the interpreter",
    "Behind a pillar: the presentation",
    "Wider than your 60°: it takes 88° to see the interpreter and the presentation",
  ]
  expect main_obstacle(scene, seated) == "people get in the way"
}

test "each kind of trouble has its own heading, and its own reason on the shortlist" {
  viewer = facing_north(400, 500)
  plan = Room { ..hall([]), windows: [east_window(false)], shadows: [disc(100, 300, 50)] }
  scene = Scene { room: plan, meeting: pair }
  for (speaker, title, reason) in [
    (facing_south(20, 20), "Too far away", "the distances are too long"),
    (facing_north(400, 700), "Behind you", "you'd have to look behind you"),
    (facing_north(200, 300), "Facing away from you", "speakers face away from you"),
    (facing_south(100, 300), "In shadow", "a corner is too dark"),
    (facing_south(600, 400), "Against the bright east window", "the east window has no blind"),
  ] {
    seated = Seating { viewer, interpreters: [], speakers: [speaker], listeners: [] }
    expect problems(scene, seated).map(it => it.heading) == [title]
    expect main_obstacle(scene, seated) == reason
  }
}

test "so do an interpreter who's too close, and a screen that's too side-on" {
  wide = Needs { ..interpreted, angle: :deg_110 }
  scene = Scene { room: hall([]), meeting: discussion(2, needs: wide) }
  close = Seating {
    viewer: facing_north(400, 500),
    interpreters: [facing_south(470, 430)],
    speakers: [],
    listeners: [],
  }

  expect problems(scene, close).map(it => it.heading) == ["Too close for signing"]
  expect main_obstacle(scene, close) == "the interpreter is too close"

  aside = Seating { ..close, viewer: facing_north(700, 100), interpreters: [] }
  expect problems(scene, aside).map(it => it.heading) == ["Too side-on to read"]
  expect main_obstacle(scene, aside) == "a screen is too side-on"
}

test "a hidden hand is named, and the shortlist still blames a pillar for what it hides" {
  talk = Meeting { ..discussion(2), has_presentation: false }
  seated = Seating {
    viewer: facing_north(400, 500),
    interpreters: [facing_south(400, 100)],
    speakers: [],
    listeners: [],
  }

  pillared = Scene { room: Room { ..hall([]), pillars: [disc(432, 200, 20)] }, meeting: talk }
  expect problems(pillared, seated).map(it => it.heading)
    == ["Partly behind a pillar, so a hand is hidden"]
  expect main_obstacle(pillared, seated) == "a pillar gets in the way"

  bare = Scene { room: hall([]), meeting: talk }
  crowded = Seating { ..seated, speakers: [facing_south(432, 200)] }
  expect problems(bare, crowded).map(it => it.heading)
    == ["Partly behind someone, so a hand is hidden"]
  expect main_obstacle(bare, crowded) == "an interpreter's hand is hidden"
}

test "a problem with one of two interpreters gives that one's chair" {
  plan = hall([facing_north(400, 500), facing_south(550, 250), facing_south(150, 250)])
  scene = Scene {
    room: Room { ..plan, shadows: [disc(150, 250, 50)] },
    meeting: Meeting { ..discussion(2), has_two_interpreters: true },
  }

  seated = Seating {
    viewer: plan.chairs[0],
    interpreters: plan.chairs[1..],
    speakers: [],
    listeners: [],
  }

  // They reach 49.6° to her left and 36.5° to her right.
  expect problems(scene, seated).map(it => "{it.heading}: {it.detail}") == [
    "In shadow: the interpreter in chair 3",
    "Wider than your 60°: it takes 87° to see both interpreters and the presentation",
  ]

  dark = Scene { ..scene, room: Room { ..plan, shadows: [disc(350, 250, 200)] } }
  expect problems(dark, seated)[0].detail == "the interpreters in chairs 2 and 3"
}

test "each reason why she can't be seen is put to her, and has its words on the shortlist" {
  plan = hall([
    facing_north(400, 500), facing_south(200, 500), facing_south(300, 200), facing_south(350, 533),
  ])
  [viewer, interpreter, speaker, between] = plan.chairs else panic("there are four")
  meeting = Meeting { ..discussion(2, needs: signing), has_presentation: false }

  seated = Seating { viewer, interpreters: [interpreter], speakers: [speaker], listeners: [] }
  window = Window { ..east_window(false), span: Span { from: at(800, 400), to: at(800, 600) } }
  expect problems(Scene { room: plan, meeting }, seated).is_empty()

  cases: List<(Room, List<Chair>, Text, Text)> = [
    (plan, [between], "someone would cover part of you", "the interpreter can't see you"),
    (
      Room { ..plan, pillars: [disc(350, 533, 20)] },
      [],
      "a pillar would cover part of you",
      "a pillar gets in the way",
    ),
    (
      Room { ..plan, shadows: [disc(400, 500, 50)] },
      [],
      "you'd be in shadow",
      "a corner is too dark",
    ),
    (
      Room { ..plan, windows: [window] },
      [],
      "you'd be seen against the bright east window",
      "the east window has no blind",
    ),
  ]

  for (room, listeners, detail, reason) in cases {
    (scene, tried) = (Scene { room, meeting }, Seating { ..seated, listeners })
    expect problems(scene, tried) == [Problem { heading: "The interpreter can't see you", detail }]
    expect main_obstacle(scene, tried) == reason
  }

  // With two, it says which of them can't.
  both = Seating { ..seated, interpreters: [interpreter, speaker], speakers: [] }
  wide = Meeting {
    ..meeting,
    has_two_interpreters: true,
    needs: Needs { ..meeting.needs, angle: :deg_110 },
  }

  expect [cases[2].0, cases[3].0]
      .flat_map(room => problems(Scene { room, meeting: wide }, both))
      .map(it => it.heading)
    == [
      "The interpreters in chairs 2 and 3 can't see you",
      "The interpreter in chair 2 can't see you",
    ]
}

test "each angle that's quoted is that of the narrowest fan, in an attempt or a seating that works" {
  set_time_limit(120s)
  var dice = random.new(1), assured = 0, over_half = 0
  for _ in 0..300 {
    asked = any_meeting(edit dice)
    for plan in rooms {
      finding = judge(plan, asked)
      for viewer in plan.chairs {
        shown = show(finding, Trial { viewer })
        if shown.outcome is :clear(found) {
          line = assurances(found).first_where(it => it.topic == :angle) else continue
          degrees = fan_width_in(found.scene, found.seating)
          expect line.text.starts_with("It takes {quoted(degrees)} of")
          assured += 1
        } else if shown.outcome is :flawed(tried) {
          found = problems(shown.scene, tried)
          wide = found.first_where(it => it.heading.starts_with("Wider than")) else continue
          degrees = fan_width_in(shown.scene, tried)
          expect wide.detail.starts_with("it takes {quoted(degrees)} to")
          if degrees > 180.0 { over_half += 1 }
        }
      }
    }
  }

  expect assured > 100 and over_half > 10
}

test "a fan holds all of a screen, even where that's wider than any gap" {
  // The screen reaches 63.4° to each side, and the interpreters from 125.8° to 144.2°. So the
  // widest gap is the 71.6° behind her, and the screen takes 126.9°.
  scene = Scene { room: hall([]), meeting: Meeting { ..discussion(2), has_two_interpreters: true } }

  seated = Seating {
    viewer: facing_north(400, 50),
    interpreters: [facing_north(276, 174), facing_north(524, 174)],
    speakers: [],
    listeners: [],
  }

  expect problems(scene, seated).last()?.detail
    == "it takes 289° to see both interpreters and the presentation"
}
