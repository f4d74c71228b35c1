import random
import ./building { rooms }
import ./geometry { Angle, Arrow, Point, Span }
import ./meeting { HeadCount, Needs, Reach }
import ./models { all_that_work, expect_best_of, fan_width_in, is_seen_across, sees_to_either_side }
import ./room { Window }
import ./samples {
  all_day, any_meeting, at, corner_room, discussion, east_window, facing_north, facing_south, hall,
  interpreted, pair, room_named, sunlit,
}
import ./schedule { Period, Weekday }

fn names(findings: [Finding]) -> List<Text> { findings.map(it => it.name()) }

fn blinds_for(plan: Room, asked: Meeting) -> List<Wall>? {
  judge(plan, asked).suggestion()?.scene.closed_blinds
}

test "a blind is closed only when that's what makes the room work" {
  expect blinds_for(sunlit, pair) == [Wall.east]
  expect blinds_for(sunlit, Meeting { ..pair, period: Period { start: 660, end: 720 } }) == []
  expect judge(Room { ..sunlit, windows: [east_window(false)] }, pair).verdict is :no_clear_seat(_)
}

test "a sunny window behind her stays open" {
  south = Window {
    wall: :south,
    span: Span { from: at(700, 800), to: at(100, 800) },
    has_blind: true,
  }

  both = Room { ..sunlit, windows: [south, east_window(true)] }
  late_morning = Meeting { ..pair, period: Period { start: 600, end: 720 } }
  expect Scene { room: both, meeting: late_morning }.useful_blinds() == [Wall.east, :south]
  expect blinds_for(both, late_morning) == [Wall.east]
}

test "a chair can need a blind just so that she's seen, but not if there's no interpreter" {
  // She has her back to the window, and the others face her.
  viewer = Chair { number: 0, at: at(600, 300), facing: Arrow { x: -100, y: 0 } }
  others = [200, 400].map(y => Chair { number: 0, at: at(300, y), facing: Arrow { x: 100, y: 0 } })
  plan = Room { ..hall([viewer] + others), windows: [east_window(true)] }
  for (has_interpreter, signs) in [(true, true), (true, false), (false, true)] {
    asked = Meeting {
      ..discussion(2, needs: Needs { ..interpreted, has_interpreter, signs }),
      has_presentation: false,
    }

    scene = Scene { room: plan, meeting: asked }
    needs_blind = has_interpreter and signs
    expect can_sit_in(scene, plan.chairs[0]) == not needs_blind
    expect can_sit_in(Scene { ..scene, closed_blinds: [:east] }, plan.chairs[0])
  }
}

test "two blinds are closed if it takes two, and the third stays open" {
  expect blinds_for(corner_room(true), all_day) == [Wall.east, :south]
}

test "a room that's ruled out is shown with every blind closed that could have helped" {
  finding = judge(corner_room(false), all_day)
  expect finding.verdict is :no_clear_seat(_)
  expect finding.scene.closed_blinds == [Wall.east, :west]
}

test "the interpreter needs a chair too" {
  expect judge(sunlit, discussion(2)).verdict == :too_small
}

test "two interpreters need two chairs, but only if she uses an interpreter" {
  three = hall([facing_north(400, 500), facing_south(550, 250), facing_south(200, 300)])
  expect judge(three, discussion(2)).verdict is :works(_)
  expect judge(three, Meeting { ..discussion(2), has_two_interpreters: true }).verdict == :too_small
  expect blinds_for(sunlit, Meeting { ..pair, has_two_interpreters: true }) == [Wall.east]
}

test "until she chooses, a room that needs a blind is opened before one that's ruled out" {
  list = shortlist([Room { ..sunlit, name: "Bare", windows: [east_window(false)] }, sunlit], pair)
  expect list.pick(none)?.name() == "Hall"
  expect list.pick("Bare")?.name() == "Bare"
}

test "Gorse works for six, though the interpreter can't have the two chairs nearest the screen" {
  asked = Meeting {
    ..discussion(6, needs: Needs { ..interpreted, angle: :deg_100, reach: 650 }),
    day: :tuesday,
    period: Period { start: 960, end: 990 },
  }

  expect names(shortlist(rooms, asked).ready).has("Gorse")
}

test "each room lands in one part of the shortlist" {
  needs = Needs { ..interpreted, has_captions: true }
  list = shortlist(rooms, Meeting {
    ..discussion(7, needs: needs),
    period: Period { start: 570, end: 630 },
  })

  expect names(list.ready).sorted() == ["Fern", "Hazel"]
  expect names(list.with_blinds) == ["Birch"]
  expect names(list.ruled_out) == ["Alder", "Cedar", "Damson", "Elder", "Gorse"]
  expect rank(list.ready[0]) < rank(list.ready[1])
}

// She sits 5 m from the screen, and the speaker is level with her.
fn booth(name: Str, screen_width: Int, to_speaker: Int) -> Room {
  Room {
    ..hall([facing_north(400, 500), facing_south(400 + to_speaker, 500)]),
    name,
    screen: Span { from: at(400 - screen_width / 2, 0), to: at(400 + screen_width / 2, 0) },
  }
}

// The same booth, with a sunny window behind the speaker.
fn glazed(plan: Room) -> Room {
  span = Span { from: at(800, 400), to: at(800, 600) }
  Room { ..plan, windows: [Window { wall: :east, span, has_blind: true }] }
}

test "rooms are ranked with 10 cm of distance weighing as much as a degree" {
  // A 3 m screen takes 33.4° and a 2 m one 22.6°, and the difference is worth 108 cm.
  booths = [booth("Far", 200, 309), booth("Wide", 300, 200), booth("Near", 200, 307)]
  expect names(shortlist(booths, pair).ready) == ["Near", "Wide", "Far"]

  expect names(shortlist(booths.map(glazed), pair).with_blinds) == ["Near", "Wide", "Far"]
}

test "a room's chairs are ranked in the same way" {
  // The screen takes 28.1° from the front chair and 22.6° from the back one, which is worth 55 cm.
  // The speaker is 57 cm nearer the front chair from the first place, and 53 cm from the second.
  for (speaker, best) in [(facing_south(600, 308), 1), (facing_south(620, 308), 2)] {
    plan = hall([facing_north(400, 400), facing_north(400, 500), speaker])
    expect judge(plan, pair).suggestion()?.seating.viewer.number == best
  }
}

test "in both groups that work, a long turn puts a room after those without one" {
  // With her chair facing east, she turns 87° to the screen.
  var turned = booth("Turned", 200, 100)
  turned.chairs[0].facing = Arrow { x: 100, y: 0 }
  turned.screen = Span { from: at(350, 0), to: at(500, 0) }
  booths = [turned, booth("Far", 200, 309), booth("Near", 200, 307)]
  expect rank(judge(turned, pair)) < rank(judge(booths[2], pair))
  expect names(shortlist(booths, pair).ready) == ["Near", "Far", "Turned"]

  expect names(shortlist(booths.map(glazed), pair).with_blinds) == ["Near", "Far", "Turned"]
}

test "in Hazel, with chairs to spare, nobody is seated in front of the interpreter's hand" {
  hazel = room_named("Hazel")
  found = judge(hazel, discussion(5)).suggestion() else panic("the room works")
  expect sees_to_either_side(hazel, found.seating, 19.5)
}

test "in the real rooms, a small meeting gets the easiest of all the seatings that work" {
  set_time_limit(120s)
  var dice = random.new(1), compared = 0
  for _ in 0..24 {
    head_count = 2 + dice.below(2)
    asked = Meeting {
      ..any_meeting(edit dice),
      head_count,
      speakers: 1 + dice.below(head_count - 1),
    }

    // Trying everything takes too long in the two largest rooms, unless the meeting is tiny.
    for plan in rooms.filter(it => it.chairs.size < 16 or asked.chairs_needed() <= 3) {
      found = judge(plan, asked).suggestion() else continue
      expect_best_of(
        found.scene,
        found.seating,
        plan.chairs.flat_map(it => all_that_work(found.scene, it)),
      )
      compared += 1
    }
  }

  expect compared > 50
}

// The rest checks suggestions in the real rooms by walking along each line of sight, with none of
// the page's own geometry.

fn between(a: Point, b: Point, share: F64) -> (F64, F64) {
  (F64(a.x) + F64(b.x - a.x) * share, F64(a.y) + F64(b.y - a.y) * share)
}

fn passes(eye: Point, target: Span, center: Point, radius: Int) -> Bool {
  for across in 0..=(if target.from == target.to { 0 } else { 10 }) {
    (to_x, to_y) = between(target.from, target.to, F64(across) / 10.0)
    for along in 0..=50 {
      x = F64(eye.x) + (to_x - F64(eye.x)) * F64(along) / 50.0
      y = F64(eye.y) + (to_y - F64(eye.y)) * F64(along) / 50.0
      if (x - F64(center.x)).hypot(y - F64(center.y)) < F64(radius) { return false }
    }
  }

  true
}

fn is_within_a_turn(chair: Chair, point: (F64, F64)) -> Bool {
  (x, y) = (point.0 - F64(chair.at.x), point.1 - F64(chair.at.y))
  apart = (y.atan2(x) - F64(chair.facing.y).atan2(F64(chair.facing.x))).to_degrees().abs()
  min(apart, 360.0 - apart) <= 110.0
}

fn expect_she_is_seen(it: Suggestion, interpreter: Chair) {
  (plan, her) = (it.scene.room, it.seating.viewer)
  for width in [0.0, 10.0, 20.0] {
    expect is_seen_across(plan, it.seating, interpreter, her, width)
  }

  expect plan.shadows.all(dark => passes(her.at, Span.at(her.at), dark.center, dark.radius))
  for window in plan.windows {
    is_shaded = window.has_blind and it.scene.closed_blinds.has(window.wall)
    if window.is_sunny(it.scene.meeting.period) and not is_shaded {
      expect passes(interpreter.at, window.span, her.at, 20)
    }
  }
}

fn expect_sound(it: Suggestion) {
  (plan, asked, eye) = (it.scene.room, it.scene.meeting, it.seating.viewer.at)
  var targets = it.seating.faces().map(chair => Span.at(chair.at))
  if asked.has_presentation { targets.push(plan.screen) }
  if asked.needs.has_captions { targets.push(plan.caption_screen()) }

  for target in targets {
    expect plan.pillars.all(pillar => passes(eye, target, pillar.center, pillar.radius))
    expect it.seating.others()
      .all(other => other.at == target.from or passes(eye, target, other.at, 20))

    // The claims speak of a screen's edges, and this takes in what's between them.
    for across in 0..=10 {
      expect is_within_a_turn(
        it.seating.viewer,
        between(target.from, target.to, F64(across) / 10.0),
      )
    }
  }

  expect sees_to_either_side(plan, it.seating, 20.0)
  if asked.needs.signs {
    for chair in it.seating.interpreters { expect_she_is_seen(it, chair) }
  }

  expect fan_width_in(it.scene, it.seating) <= F64(asked.needs.angle.degrees) + 1e-9
  expect plan.chairs.count(chair => it.seating.role_in(chair) is not none) == asked.chairs_needed()
}

type HalfHour = Int where 16 <= it <= 35

test "suggestions stand up to a walk along their sightlines" (
  head_count: HeadCount,
  quiet: u8,
  has_presentation: Bool,
  has_two_interpreters: Bool,
  day: Weekday,
  start: HalfHour,
  needs: Needs,
) {
  set_time_limit(120s)
  speakers = head_count - 1 - Int(quiet) % (head_count - 1)
  period = Period { start: start * 30, end: start * 30 + 90 }
  asked = Meeting {
    head_count,
    speakers,
    has_presentation,
    has_two_interpreters,
    day,
    period,
    needs,
  }

  for finding in shortlist(rooms, asked).all() {
    if finding.suggestion() is some(found) { expect_sound(found) }

    // An attempt that had nothing wrong with it would be a seating that the search had missed.
    if finding.verdict is :no_clear_seat(tried) {
      expect Suggestion.of(finding.scene, tried) is none
    }
  }
}
