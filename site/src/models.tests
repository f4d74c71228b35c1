// Slow, plain answers for the tests to compare the page's with. Those that measure use none of the
// page's own geometry, so that one slip can't change both.
import ./geometry { Span }
import ./room { Chair, Room }
import ./samples { at, disc }
import ./seating { Seating }
import ./sight { Scene }
import ./suggestion { Suggestion }

// The narrowest fan that holds the screens in use and a 40 cm square round each interpreter, as the
// degrees from the way her chair faces to its middle, and its width. It's a circle less the largest
// gap between points all along those. With nothing to watch, both are 0.
fn narrowest_fan(scene: Scene, seated: Seating) -> (F64, F64) {
  (plan, eye, ahead) = (scene.room, seated.viewer.at, seated.viewer.facing)
  var lines = List<Span>()
  if scene.meeting.has_presentation { lines.push(plan.screen) }
  if scene.meeting.needs.has_captions { lines.push(plan.caption_display else plan.screen) }
  for chair in seated.interpreters {
    (x, y) = (chair.at.x, chair.at.y)
    for side in [-20, 20] {
      lines.push(Span { from: at(x - 20, y - side), to: at(x + 20, y + side) })
    }
  }

  var angles = List<F64>()
  for line in lines {
    for step in 0..=20 {
      x = (line.from.x - eye.x) * (20 - step) + (line.to.x - eye.x) * step
      y = (line.from.y - eye.y) * (20 - step) + (line.to.y - eye.y) * step
      angles.push(F64(ahead.x * y - ahead.y * x).atan2(F64(ahead.x * x + ahead.y * y)).to_degrees())
    }
  }

  if angles.is_empty() { return (0.0, 0.0) }
  angles.sort()
  var left = angles[0], right = angles[angles.size - 1]
  for i in 1..angles.size {
    if angles[i - 1] + 360.0 - angles[i] < right - left {
      left = angles[i]
      right = angles[i - 1] + 360.0
    }
  }

  ((left + right) / 2.0, right - left)
}

pub fn fan_width_in(scene: Scene, seated: Seating) -> F64 { narrowest_fan(scene, seated).1 }

// Her turn in degrees, or 0 if she has nothing to watch.
pub fn turn_in(scene: Scene, seated: Seating) -> F64 {
  middle = narrowest_fan(scene, seated).0.abs()
  min(middle, 360.0 - middle)
}

// A point for each 10 cm to the farthest face, and one for each degree of the fan.
pub fn effort_in(scene: Scene, seated: Seating) -> F64 {
  eye = seated.viewer.at
  squares = (seated.speakers + seated.interpreters).map(
    it => (it.at.x - eye.x).pow(2) + (it.at.y - eye.y).pow(2)
  )
  F64(squares.max() else 0).sqrt() / 10.0 + fan_width_in(scene, seated)
}

// A figure as the page should quote it. The margin is for rounding in the trigonometry.
pub fn quoted(degrees: F64) -> Text { "{(degrees - 1e-9).ceil().to_fixed(0)}°" }

// Whether she can see each interpreter for `width` cm to either side of their face, which is where
// their hands are.
pub fn sees_to_either_side(plan: Room, seated: Seating, width: F64) -> Bool {
  seated.interpreters.all(signer => is_seen_across(plan, seated, seated.viewer, signer, width))
}

// The same for any two people in a seating.
pub fn is_seen_across(
  plan: Room,
  seated: Seating,
  watcher: Chair,
  signer: Chair,
  width: F64,
) -> Bool {
  eye = watcher.at
  (x, y) = (F64(signer.at.x - eye.x), F64(signer.at.y - eye.y))
  people = (seated.speakers + seated.listeners + seated.interpreters)
    .filter(chair => chair != watcher and chair != signer)
    .map(chair => disc(chair.at.x, chair.at.y, 20))

  [width, -width].all(side => {
    (to_x, to_y) = (x - side * y / x.hypot(y), y + side * x / x.hypot(y))
    (people + plan.pillars).all(it => {
      (at_x, at_y) = (F64(it.center.x - eye.x), F64(it.center.y - eye.y))
      along = ((at_x * to_x + at_y * to_y) / (to_x * to_x + to_y * to_y)).clamp(0.0, 1.0)
      (at_x - along * to_x).hypot(at_y - along * to_y) >= F64(it.radius)
    })
  })
}

// Every seating that works with her in this chair, found by trying all the ways to give out the
// others.
pub fn all_that_work(scene: Scene, viewer: Chair) -> List<Seating> {
  asked = scene.meeting
  var ways: List<Seating> = [Seating { viewer, interpreters: [], speakers: [], listeners: [] }]
  for chair in scene.room.chairs.filter(it => it != viewer) {
    var longer = List<Seating>()
    for way in ways {
      if way.interpreters.size < asked.interpreters() {
        longer.push(Seating { ..way, interpreters: way.interpreters + [chair] })
      }

      if way.speakers.size < asked.speakers {
        longer.push(Seating { ..way, speakers: way.speakers + [chair] })
      }

      if way.listeners.size < asked.listeners() {
        longer.push(Seating { ..way, listeners: way.listeners + [chair] })
      }
    }

    ways.append(longer)
  }

  ways.filter(way => Suggestion.of(scene, way) is not none)
}

// The seating has a long turn only if they all do, and is as easy as any that's left.
pub fn expect_best_of(scene: Scene, found: Seating, rivals: [Seating]) {
  unturned = rivals.filter(it => turn_in(scene, it) <= 60.0)
  expect (turn_in(scene, found) > 60.0) == unturned.is_empty()
  least =
    (if unturned.is_empty() { rivals } else { unturned }).map(it => effort_in(scene, it)).min()
  expect effort_in(scene, found).is_near(least else panic("a seating works"), 1e-9)
}
