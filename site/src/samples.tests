// Rooms and meetings for the tests to build on.
import random
import ./building { rooms }
import ./geometry { Angle, Arrow, Cm, Disc, Point, Span }
import ./meeting { HeadCount, Meeting, Needs }
import ./room { Chair, Room, Window }
import ./schedule { Period }

pub fn at(x: Cm, y: Cm) -> Point { Point { x, y } }

pub fn disc(x: Cm, y: Cm, radius: Cm) -> Disc { Disc { center: at(x, y), radius } }

pub fn facing_north(x: Cm, y: Cm) -> Chair {
  Chair { number: 0, at: at(x, y), facing: Arrow { x: 0, y: -100 } }
}

pub fn facing_south(x: Cm, y: Cm) -> Chair {
  Chair { number: 0, at: at(x, y), facing: Arrow { x: 0, y: 100 } }
}

// One of the page's own eight.
pub fn room_named(name: Str) -> Room {
  rooms.first_where(it => it.name == name) else panic("there's no room called {name}")
}

// Eight meters square, with a two-meter screen in the middle of the north wall.
pub fn hall(chairs: [Chair]) -> Room {
  Room {
    name: "Hall",
    place: "",
    layout: "",
    width: 800,
    depth: 800,
    chairs: List.filled_by(chairs.size, i => Chair { ..chairs[i], number: i + 1 }),
    screen: Span { from: at(300, 0), to: at(500, 0) },
  }
}

pub fn east_window(has_blind: Bool) -> Window {
  Window { wall: :east, span: Span { from: at(800, 100), to: at(800, 400) }, has_blind }
}

// She follows an interpreter, but doesn't sign herself.
pub const interpreted = Needs {
  has_interpreter: true,
  has_captions: false,
  angle: :deg_60,
  reach: 500,
}

pub const signing = Needs { ..interpreted, signs: true }
pub const unaided = Needs { ..interpreted, has_interpreter: false }

// A Monday meeting from 9 to 10, with a presentation, at which everyone speaks.
pub fn discussion(head_count: HeadCount, needs: Needs = interpreted) -> Meeting {
  Meeting {
    head_count,
    speakers: head_count - 1,
    has_presentation: true,
    day: :monday,
    period: Period { start: 540, end: 600 },
    needs,
  }
}

// She and one speaker, with no interpreter.
pub const pair = discussion(2, needs: unaided)

// The only speaker that she can have sits in front of the east window. So the pair's meeting works
// from the first chair, with that blind closed.
pub const sunlit = Room {
  ..hall([facing_north(400, 500), facing_south(600, 400)]),
  windows: [east_window(true)],
}

// A pillar between the other two chairs leaves her just the first. From there, one speaker is in
// front of the east window, the other in front of the south one, and nobody in front of the west.
pub fn corner_room(south_has_blind: Bool) -> Room {
  viewer = Chair { number: 0, at: at(400, 400), facing: Arrow { x: 100, y: 100 } }
  Room {
    ..hall([viewer, facing_south(600, 330), facing_north(400, 600)]),
    pillars: [disc(500, 465, 10)],
    windows: [
      east_window(true),
      Window {
        wall: :south,
        span: Span { from: at(500, 800), to: at(300, 800) },
        has_blind: south_has_blind,
      },
      Window { wall: :west, span: Span { from: at(0, 100), to: at(0, 50) }, has_blind: true },
    ],
  }
}

// Three people talk for long enough that every window gets the sun.
pub const all_day = Meeting {
  ..discussion(3, needs: unaided),
  has_presentation: false,
  period: Period { start: 600, end: 900 },
}

// Nothing is booked on a Sunday.
pub fn any_meeting(edit dice: random.Rng) -> Meeting {
  head_count = 2 + dice.below(11)
  start = 8 * 60 + 30 * dice.below(20)
  Meeting {
    head_count,
    speakers: 1 + dice.below(head_count - 1),
    has_presentation: dice.below(2) == 0,
    has_two_interpreters: dice.below(3) == 0,
    day: :sunday,
    period: Period { start, end: start + 120 },
    needs: Needs {
      has_interpreter: dice.below(2) == 0,
      has_captions: dice.below(2) == 0,
      angle: Angle.all[dice.below(Angle.all.size)],
      reach: 200 + 50 * dice.below(9),
      signs: dice.below(2) == 0,
    },
  }
}
