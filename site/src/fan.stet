// The fan is what she has to take in at one look, without turning her head: all of each interpreter
// and each screen in use. Rule 2 asks whether it fits in her angle, the notes quote its width, she
// turns to its middle, and seatings are ranked by its spread.
import ./geometry { Angle, Point }
import ./measures { bearing, turn }

// The four corners of the square round a person, or the two edges of a screen.
pub type Outline = List<Point> where it.size <= 4

// It holds at most two interpreters and two screens.
pub data Fan { eye: Point, outlines: List<Outline> } where outlines.size <= 4

pub fn Fan.points(self) -> List<Point> {
  claim every point: Point {
    result.has(point) == any outline in @outlines { outline.has(point) }
  }

  var points = List<Point>()
  for i, outline in @outlines {
    invariant points.size <= 4 * i

    points += outline
  }

  points
}

// This decides whether a seating is allowed, so it's exact, where the measures below are rounded.
// No Angle reaches a third of a circle, so if every two points fit in one, they all fit together.
pub fn Fan.fits(self, angle: Angle) -> Bool {
  points = @points()
  each_pair_fits(angle, @eye, points, points)
}

pub fn each_pair_fits(angle: Angle, eye: Point, these: [Point], those: [Point]) -> Bool {
  claim result == every a in these {
    every b in those { angle.covers(eye.toward(a), eye.toward(b)) }
  }

  these.all(a => {
    toward_a = eye.toward(a)
    those.all(b => angle.covers(toward_a, eye.toward(b)))
  })
}

// The fewest degrees that hold every outline whole. In an attempt they may be all round her.
pub fn Fan.width(self) -> F64 {
  arcs = @outlines.filter_map(outline => arc_of(@eye, outline))

  // It starts where one of them does, and runs on until the last has ended.
  widths = arcs.filter_map(
    first => arcs.map(arc => (arc.start() - first.start()).floor_mod(360.0) + arc.width()).max()
  )

  min(widths.min() else 0.0, 360.0)
}

// The bearing to look along, so as to have it all evenly on either side. It's none for an empty
// fan. Past 180°, which only an attempt reaches, it may miss the middle. That's a known limit.
pub fn Fan.middle(self) -> F64? { arc_of(@eye, @points())?.middle() }

// The widest angle between any two points. In a seating that works, that's the width again, but
// rounded differently. Ranking has to keep this one, since the last digit decides which of two
// equally easy seatings she gets. It can't pass 180°, so it's never the one to quote.
pub fn Fan.spread(self) -> F64 {
  arrows = @points().map(point => @eye.toward(point))
  var widest = 0.0
  for a in arrows {
    for b in arrows { widest = max(widest, turn(a, b).abs()) }
  }

  widest
}

// The directions that some points take up, in degrees clockwise from the bearing of the first.
data Arc { first: F64, left: F64, right: F64 }

// This is right so long as the points lie within half a circle.
fn arc_of(eye: Point, points: [Point]) -> Arc? {
  first = eye.toward(try points.first())
  var left = 0.0, right = 0.0
  for point in points {
    degrees = turn(first, eye.toward(point))
    left = min(left, degrees)
    right = max(right, degrees)
  }

  Arc { first: bearing(first), left, right }
}

fn Arc.start(self) -> F64 { @first + @left }

fn Arc.middle(self) -> F64 { @first + (@left + @right) / 2.0 }

fn Arc.width(self) -> F64 { @right - @left }
