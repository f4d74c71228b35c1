// Sightlines on a floor plan. Everything is in whole centimeters, so that no answer depends on
// rounding. x grows to the east and y to the south, as they do on the screen.

part proofs/geometry

// No room is longer than this.
pub const longest_wall = 2000

pub type Cm = Int where 0 <= it <= longest_wall
pub type Radius = Int where 0 <= it <= longest_wall / 2
pub type Offset = Int where -longest_wall <= it <= longest_wall

pub data Point { x: Cm, y: Cm }
pub data Arrow { x: Offset, y: Offset }
pub data Disc { center: Point, radius: Radius }

// Something flat to look at, such as a screen. A Span whose ends meet is a single point.
pub data Span { from: Point, to: Point }

pub fn Point.toward(self, other: Point) -> Arrow { Arrow { x: other.x - @x, y: other.y - @y } }

pub fn Point.is_near(self, other: Point, distance: Cm) -> Bool {
  spec east = other.x - @x
  spec south = other.y - @y
  claim result == (east * east + south * south <= distance * distance)

  gap = @toward(other)
  dot(gap, gap) <= distance * distance
}

pub fn Span.at(point: Point) -> Span { Span { from: point, to: point } }

pub fn Span.middle(self) -> Point { Point { x: (@from.x + @to.x) / 2, y: (@from.y + @to.y) / 2 } }

pub fn dot(a: Arrow, b: Arrow) -> Int { a.x * b.x + a.y * b.y }

// A quarter turn clockwise, as seen on the plan.
pub fn Arrow.turned(self) -> Arrow { Arrow { x: -@y, y: @x } }

fn Arrow.reversed(self) -> Arrow { Arrow { x: -@x, y: -@y } }

// Whether all of `target` can be seen from `eye` past a disc. The view is a triangle, and a disc
// is outside a triangle just when a line can be drawn between them. If there's such a line, there's
// one that runs along a side or squarely across a corner, so those are the only ones to try.
pub fn is_clear(eye: Point, target: Span, center: Point, radius: Cm) -> Bool {
  a = center.toward(eye)
  b = center.toward(target.from)
  c = center.toward(target.to)

  is_beyond(a, b, c, a, radius)
    or is_beyond(a, b, c, b, radius)
    or is_beyond(a, b, c, c, radius)
    or is_beside(a, b, c, eye.toward(target.from), radius)
    or is_beside(a, b, c, eye.toward(target.to), radius)
    or is_beside(a, b, c, target.from.toward(target.to), radius)
}

fn is_beside(a: Arrow, b: Arrow, c: Arrow, side: Arrow, radius: Cm) -> Bool {
  is_beyond(a, b, c, side.turned(), radius) or is_beyond(a, b, c, side.turned().reversed(), radius)
}

// Whether the corners a, b and c all lie at least `radius` along `axis`.
fn is_beyond(a: Arrow, b: Arrow, c: Arrow, axis: Arrow, radius: Cm) -> Bool {
  least = min(dot(a, axis), min(dot(b, axis), dot(c, axis)))
  least > 0 and least * least >= radius * radius * dot(axis, axis)
}

// Whether all of a round target can be seen from `eye` past a disc, which is then either wholly
// farther off than the target's middle, or wholly to one side. The square roots that would say so
// are squared away.
pub fn is_all_clear(eye: Point, target: Disc, obstacle: Disc) -> Bool {
  (a, r) = (eye.toward(obstacle.center), obstacle.radius)
  (b, s) = (eye.toward(target.center), target.radius)

  // This is |a| >= |b| + r.
  lead = dot(a, a) - dot(b, b) - r * r
  is_farther = lead >= 0 and lead * lead >= 4 * r * r * dot(b, b)

  // This compares the cosine of the angle between them with that of their half-widths together.
  // `to_a` and `to_b` are the squared distances to where a line from the eye grazes each.
  (to_a, to_b) = (dot(a, a) - r * r, dot(b, b) - s * s)
  overlap = dot(a, b) + r * s
  is_aside = to_a >= 0 and to_b >= 0 and (overlap <= 0 or overlap * overlap <= to_a * to_b)

  is_farther or is_aside
}

// The cosine and sine are in ten-thousandths, and are rounded so that an angle is never wider than
// its name says.
pub table Angle | degrees: Int | cos: Int | sin: Int {
  deg_30        | 30           | 8661     | 5000
  deg_40        | 40           | 7661     | 6427
  deg_50        | 50           | 6428     | 7660
  deg_60        | 60           | 5000     | 8660
  deg_70        | 70           | 3421     | 9396
  deg_80        | 80           | 1737     | 9848
  deg_90        | 90           | 0        | 10000
  deg_100       | 100          | -1736    | 9849
  deg_110       | 110          | -3420    | 9397
}

// Whether two directions are no more than this angle apart.
pub fn Angle.covers(self, a: Arrow, b: Arrow) -> Bool {
  dot(a.turned(), b).abs() * @cos <= dot(a, b) * @sin
}

// What `is_clear` is for: no point between the eye and the target is inside the disc. Each such
// point is an average of the eye and the target's ends, with the weights i, j and k.
pub proof fn a_clear_view_misses_the_disc(
  eye: Point,
  target: Span,
  center: Point,
  radius: Cm,
  i: Int,
  j: Int,
  k: Int,
) {
  require is_clear(eye, target, center, radius), i >= 0, j >= 0, k >= 0

  spec total = i + j + k
  spec x = i * eye.x + j * target.from.x + k * target.to.x - total * center.x
  spec y = i * eye.y + j * target.from.y + k * target.to.y - total * center.y
  claim x * x + y * y >= (total * radius) * (total * radius)

  spec a = center.toward(eye)
  spec b = center.toward(target.from)
  spec c = center.toward(target.to)
  prove every axis: Arrow {
    if is_beyond(a, b, c, axis, radius) { x * x + y * y >= (total * radius) * (total * radius) }
  } by {
    averages_stay_beyond(a, b, c, axis, radius, i, j, k)
  }
}

// If the corners are beyond the disc along some axis, so is any average of them.
proof fn averages_stay_beyond(
  a: Arrow,
  b: Arrow,
  c: Arrow,
  axis: Arrow,
  radius: Cm,
  i: Int,
  j: Int,
  k: Int,
) {
  require i >= 0, j >= 0, k >= 0

  spec total = i + j + k
  spec x = i * a.x + j * b.x + k * c.x
  spec y = i * a.y + j * b.y + k * c.y
  claim if is_beyond(a, b, c, axis, radius) { x * x + y * y >= (total * radius) * (total * radius) }

  if not is_beyond(a, b, c, axis, radius) { return }
  spec least = min(dot(a, axis), min(dot(b, axis), dot(c, axis)))

  // Distance along the axis averages just as the corners do.
  prove x * axis.x + y * axis.y >= total * least
  far_along_is_far(x, y, axis.x, axis.y, total, least, radius)
}

// A point is at least as far away as it is along the axis (u, v), by the Cauchy–Schwarz inequality.
proof fn far_along_is_far(x: Int, y: Int, u: Int, v: Int, total: Int, least: Int, radius: Int) {
  require total >= 0, least > 0, u * u + v * v > 0
  require x * u + y * v >= total * least
  require least * least >= radius * radius * (u * u + v * v)
  claim x * x + y * y >= (total * radius) * (total * radius)

  spec along = x * u + y * v
  spec across = x * v - y * u
  spec scale = u * u + v * v
  product_grows(total * least, total * least, along, along)
  prove along * along >= (total * radius) * (total * radius) * scale

  // This is Pythagoras's theorem, along the axis and across it.
  prove (x * x + y * y) * scale == along * along + across * across
  product_grows(0, 0, across.abs(), across.abs())
  cancel(x * x + y * y, (total * radius) * (total * radius), scale)
}

proof fn cancel(a: Int, b: Int, factor: Int) {
  require factor > 0, a * factor >= b * factor
  claim a >= b
}

// What `is_all_clear` is for: no point between the eye and the near half of the target is inside
// the disc. Such a point is (x, y) / n from the eye. It's in the target as shrunk toward the eye by
// k / n, and is no farther off than the target's middle.
pub proof fn a_view_of_all_misses_the_disc(
  eye: Point,
  target: Disc,
  obstacle: Disc,
  x: Int,
  y: Int,
  k: Int,
  n: Int,
) {
  spec a = eye.toward(obstacle.center)
  spec b = eye.toward(target.center)
  spec r = obstacle.radius
  spec s = target.radius

  require is_all_clear(eye, target, obstacle), 0 <= k <= n
  require squared(x - k * b.x, y - k * b.y) <= (k * s) * (k * s)
  require squared(x, y) <= n * n * dot(b, b)

  claim squared(x - n * a.x, y - n * a.y) >= (n * r) * (n * r)

  if squared(x - n * a.x, y - n * a.y) >= (n * r) * (n * r) { return }
  it_is_not_farther(a, r, dot(b, b), x, y, n)
  it_is_not_aside(a, r, b, s, x, y, k, n)
}

spec fn squared(x: Int, y: Int) -> Int { x * x + y * y }
