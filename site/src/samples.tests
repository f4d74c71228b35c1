// Small pieces for the tests of the rules to build on.
import random
import ./geometry { Angle, Arrow, Cm, Disc, Point, Span }
import ./meeting { HeadCount, Meeting, Needs }
import ./room { Chair, Room, Window }
import ./schedule { Period }
import ./seating { Seating }
import ./sight { Scene }
import ./suggestion { Suggestion }

pub fn at(x: Cm, y: Cm) -> Point { Point { x, y } }

pub fn disc(x: Cm, y: Cm, radius: Cm) -> Disc { Disc { center: at(x, y), radius } }

pub fn facing_north(x: Cm, y: Cm) -> Chair {
  Chair { number: 0, at: at(x, y), facing: Arrow { x: 0, y: -100 } }
}

pub fn facing_south(x: Cm, y: Cm) -> Chair {
  Chair { number: 0, at: at(x, y), facing: Arrow { x: 0, y: 100 } }
}

// Eight meters square, with a two-meter screen in the middle of the north wall.
pub fn hall(chairs: [Chair]) -> Room {
  Room {
    name: "Hall",
    place: "",
    layout: "",
    width: 800,
    depth: 800,
    chairs: List.filled_by(chairs.size, i => Chair { ..chairs[i], number: i + 1 }),
    screen: Span { from: at(300, 0), to: at(500, 0) },
  }
}

pub fn east_window(has_blind: Bool) -> Window {
  Window { wall: :east, span: Span { from: at(800, 100), to: at(800, 400) }, has_blind }
}

pub const signing = Needs { has_interpreter: true, has_captions: false, angle: :deg_60, reach: 500 }

// A Monday meeting from 9 to 10, with a presentation, at which everyone speaks.
pub fn discussion(head_count: HeadCount, needs: Needs = signing) -> Meeting {
  Meeting {
    head_count,
    speakers: head_count - 1,
    has_presentation: true,
    day: :monday,
    period: Period { start: 540, end: 600 },
    needs,
  }
}

// A pillar between the other two chairs leaves her just the first. From there, one speaker is in
// front of the east window, the other in front of the south one, and nobody in front of the west.
pub fn corner_room(south_has_blind: Bool) -> Room {
  viewer = Chair { number: 0, at: at(400, 400), facing: Arrow { x: 100, y: 100 } }
  Room {
    ..hall([viewer, facing_south(600, 330), facing_north(400, 600)]),
    pillars: [disc(500, 465, 10)],
    windows: [
      east_window(true),
      Window {
        wall: :south,
        span: Span { from: at(500, 800), to: at(300, 800) },
        has_blind: south_has_blind,
      },
      Window { wall: :west, span: Span { from: at(0, 100), to: at(0, 50) }, has_blind: true },
    ],
  }
}

// Three people talk for long enough that every window gets the sun.
pub const all_day = Meeting {
  ..discussion(3, needs: Needs { ..signing, has_interpreter: false }),
  has_presentation: false,
  period: Period { start: 600, end: 900 },
}

// Nothing is booked on a Sunday.
pub fn any_meeting(edit dice: random.Rng) -> Meeting {
  head_count = 2 + dice.below(11)
  start = 8 * 60 + 30 * dice.below(20)
  Meeting {
    head_count,
    speakers: 1 + dice.below(head_count - 1),
    has_presentation: dice.below(2) == 0,
    has_two_interpreters: dice.below(3) == 0,
    day: :sunday,
    period: Period { start, end: start + 120 },
    needs: Needs {
      has_interpreter: dice.below(2) == 0,
      has_captions: dice.below(2) == 0,
      angle: Angle.all[dice.below(Angle.all.size)],
      reach: 200 + 50 * dice.below(9),
      signs: dice.below(2) == 0,
    },
  }
}

// Her turn in degrees, or 0 if she has nothing to watch.
pub fn turn_in(scene: Scene, seated: Seating) -> F64 {
  (left, right) = fan_in(scene, seated)
  (left + right).abs() / 2.0
}

// A point for each 10 cm to the farthest face, and one for each degree of the fan.
pub fn effort_in(scene: Scene, seated: Seating) -> F64 {
  (left, right) = fan_in(scene, seated)
  eye = seated.viewer.at
  squares = (seated.speakers + seated.interpreters).map(
    it => (it.at.x - eye.x).pow(2) + (it.at.y - eye.y).pow(2)
  )
  F64(squares.max() else 0).sqrt() / 10.0 + right - left
}

// The edges of the fan, in degrees from the way her chair faces. It uses none of the page's own
// geometry.
fn fan_in(scene: Scene, seated: Seating) -> (F64, F64) {
  (plan, viewer) = (scene.room, seated.viewer)
  var screens = List<Span>()
  if scene.meeting.has_presentation { screens.push(plan.screen) }
  if scene.meeting.needs.has_captions { screens.push(plan.caption_display else plan.screen) }
  var points = screens.flat_map(it => [(it.from.x, it.from.y), (it.to.x, it.to.y)])
  for chair in seated.interpreters {
    for x in [-20, 20] {
      for y in [-20, 20] { points.push((chair.at.x + x, chair.at.y + y)) }
    }
  }

  // In a seating that works, none of them is straight behind her, where these angles would jump.
  (ahead_x, ahead_y) = (F64(viewer.facing.x), F64(viewer.facing.y))
  angles = points.map(point => {
    (x, y) = (F64(point.0 - viewer.at.x), F64(point.1 - viewer.at.y))
    (ahead_x * y - ahead_y * x).atan2(ahead_x * x + ahead_y * y).to_degrees()
  })

  (angles.min() else 0.0, angles.max() else 0.0)
}

// Whether she can see each interpreter for `width` cm to either side of their face, which is where
// their hands are.
pub fn sees_to_either_side(plan: Room, seated: Seating, width: F64) -> Bool {
  seated.interpreters.all(signer => is_seen_across(plan, seated, seated.viewer, signer, width))
}

// The same for any two people in a seating. It uses none of the page's own geometry.
pub fn is_seen_across(
  plan: Room,
  seated: Seating,
  watcher: Chair,
  signer: Chair,
  width: F64,
) -> Bool {
  eye = watcher.at
  (x, y) = (F64(signer.at.x - eye.x), F64(signer.at.y - eye.y))
  people = (seated.speakers + seated.listeners + seated.interpreters)
    .filter(chair => chair != watcher and chair != signer)
    .map(chair => disc(chair.at.x, chair.at.y, 20))

  [width, -width].all(side => {
    (to_x, to_y) = (x - side * y / x.hypot(y), y + side * x / x.hypot(y))
    (people + plan.pillars).all(it => {
      (at_x, at_y) = (F64(it.center.x - eye.x), F64(it.center.y - eye.y))
      along = ((at_x * to_x + at_y * to_y) / (to_x * to_x + to_y * to_y)).clamp(0.0, 1.0)
      (at_x - along * to_x).hypot(at_y - along * to_y) >= F64(it.radius)
    })
  })
}

// Every seating that works with her in this chair, found by trying all the ways to give out the
// others.
pub fn all_that_work(scene: Scene, viewer: Chair) -> List<Seating> {
  asked = scene.meeting
  var ways: List<Seating> = [Seating { viewer, interpreters: [], speakers: [], listeners: [] }]
  for chair in scene.room.chairs.filter(it => it != viewer) {
    var longer = List<Seating>()
    for way in ways {
      if way.interpreters.size < asked.interpreters() {
        longer.push(Seating { ..way, interpreters: way.interpreters + [chair] })
      }

      if way.speakers.size < asked.speakers {
        longer.push(Seating { ..way, speakers: way.speakers + [chair] })
      }

      if way.listeners.size < asked.listeners() {
        longer.push(Seating { ..way, listeners: way.listeners + [chair] })
      }
    }

    ways.append(longer)
  }

  ways.filter(way => Suggestion.of(scene, way) is not none)
}

// The seating has a long turn only if they all do, and is as easy as any that's left.
pub fn expect_best_of(scene: Scene, found: Seating, rivals: [Seating]) {
  sparing = rivals.filter(it => turn_in(scene, it) <= 60.0)
  expect (turn_in(scene, found) > 60.0) == sparing.is_empty()
  least = (if sparing.is_empty() { rivals } else { sparing }).map(it => effort_in(scene, it)).min()
  expect effort_in(scene, found).is_near(least else panic("a seating works"), 1e-9)
}
