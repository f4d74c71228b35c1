fn at(x: Cm, y: Cm) -> Point { Point { x, y } }

const eye = Point { x: 100, y: 500 }
const screen = Span { from: Point { x: 500, y: 300 }, to: Point { x: 500, y: 700 } }

test "a disc hides a point only if it's on the way there" {
  face = Span.at(at(500, 500))
  expect not is_clear(eye, face, at(300, 500), 20)
  expect not is_clear(eye, face, at(300, 519), 20)
  expect is_clear(eye, face, at(300, 520), 20)
  expect is_clear(eye, face, at(560, 500), 20)
  expect is_clear(eye, face, at(40, 500), 20)
}

test "a thin pillar hides a screen even when both ends and the middle can be seen" {
  expect not is_clear(eye, screen, at(400, 570), 5)
  expect is_clear(eye, screen, at(200, 600), 5)
}

type Small = Int where 0 <= it <= 40
data Spot { x: Small, y: Small }

fn distance_to_segment(p: Spot, a: Spot, b: Spot) -> F64 {
  (dx, dy) = (F64(b.x - a.x), F64(b.y - a.y))
  (px, py) = (F64(p.x - a.x), F64(p.y - a.y))
  along = if a == b { 0.0 } else { ((px * dx + py * dy) / (dx * dx + dy * dy)).clamp(0.0, 1.0) }
  (px - along * dx).hypot(py - along * dy)
}

fn distance_to_triangle(p: Spot, a: Spot, b: Spot, c: Spot) -> F64 {
  sides = [(a, b), (b, c), (c, a)]
  turns = sides.map(((u, v)) => (v.x - u.x) * (p.y - u.y) - (v.y - u.y) * (p.x - u.x))
  if turns.all(turn => turn > 0) or turns.all(turn => turn < 0) { return 0.0 }
  sides.map(((u, v)) => distance_to_segment(p, u, v)).min() else panic("a triangle has sides")
}

test "a view is clear just when the disc is its radius away" (a: Spot, b: Spot, c: Spot, p: Spot) {
  distance = distance_to_triangle(p, a, b, c)
  target = Span { from: at(b.x, b.y), to: at(c.x, c.y) }
  for radius in 1..=30 {
    expect is_clear(at(a.x, a.y), target, at(p.x, p.y), radius) == (distance >= F64(radius) - 1e-9)
  }
}

test "all of a round target is in view until a disc crosses a line to its edge" {
  // Halfway there, that line is 10.01 cm to the side, and the disc reaches it from 20.03 cm beyond.
  target = Disc { center: at(500, 500), radius: 20 }
  for (x, y, is_seen) in [
    (300, 500, false), (300, 530, false), (300, 531, true), (300, 470, false), (300, 469, true),
    (518, 535, false), (519, 535, true), (40, 500, true), (105, 500, false),
  ] {
    expect is_all_clear(eye, target, Disc { center: at(x, y), radius: 20 }) == is_seen
  }
}

test "a round target is all in view just when trigonometry says so" (e: Spot, t: Spot, p: Spot) {
  (to_target, to_disc) = (distance_to_segment(t, e, e), distance_to_segment(p, e, e))
  turn = (F64(t.y - e.y).atan2(F64(t.x - e.x)) - F64(p.y - e.y).atan2(F64(p.x - e.x))).abs()
  apart = min(turn.to_degrees(), 360.0 - turn.to_degrees())
  for size in 0..to_target.ceil().to_int_clamped() {
    for radius in 0..to_disc.ceil().to_int_clamped() {
      widths = ((F64(size) / to_target).asin() + (F64(radius) / to_disc).asin()).to_degrees()
      slack = max(apart - widths, to_disc - F64(radius) - to_target)
      target = Disc { center: at(t.x, t.y), radius: size }
      expect is_all_clear(at(e.x, e.y), target, Disc { center: at(p.x, p.y), radius })
        == (slack >= -1e-9)
    }
  }
}

test "each angle is as wide as its name, or a hundredth of a degree less" {
  for angle in Angle.all {
    actual = F64(angle.sin).atan2(F64(angle.cos)).to_degrees()
    expect F64(angle.degrees) - 0.01 < actual <= F64(angle.degrees)
  }
}

test "an angle covers what trigonometry says it does" (a: Arrow, b: Arrow, angle: Angle) {
  if dot(a, a) == 0 or dot(b, b) == 0 { return }
  turn = (F64(a.y).atan2(F64(a.x)) - F64(b.y).atan2(F64(b.x))).to_degrees().abs()
  apart = min(turn, 360.0 - turn)
  if apart > F64(angle.degrees) + 1e-9 { expect not angle.covers(a, b) }
  if apart < F64(angle.degrees) - 0.01 { expect angle.covers(a, b) }
}

test "a right angle covers exactly a quarter turn, and no angle covers a half turn" {
  ahead = Arrow { x: 300, y: 400 }
  expect Angle.deg_90.covers(ahead, ahead.turned()) and Angle.deg_90.covers(ahead.turned(), ahead)
  expect Angle.all.all(
    angle => angle.covers(ahead, ahead) and not angle.covers(ahead, ahead.reversed())
  )
}

// Generated arrows seldom land near an angle's edge, so this tries a tenth of a degree from it.
test "each angle ends at its edge, on either side of any direction" {
  for angle in Angle.all {
    expect angle.name == "deg_{angle.degrees}"
    for heading in 0..360 by 7 {
      for side in [-1.0, 1.0] {
        ahead = pointing(F64(heading))
        expect angle.covers(ahead, pointing(F64(heading) + side * (F64(angle.degrees) - 0.1)))
        expect not angle.covers(ahead, pointing(F64(heading) + side * (F64(angle.degrees) + 0.1)))
      }
    }
  }
}

fn pointing(degrees: F64) -> Arrow {
  (x, y) = (2000.0 * degrees.to_radians().cos(), 2000.0 * degrees.to_radians().sin())
  Arrow { x: x.round().to_int_clamped(), y: y.round().to_int_clamped() }
}

expect at(0, 0).is_near(at(300, 400), 500)
expect not at(0, 0).is_near(at(300, 401), 500)
