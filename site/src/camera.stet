// Projects the room onto a cylinder round her head, and unrolls that into a wide picture. Across
// the picture, equal distances are equal angles, so it hides just what the plan says is hidden.
import ./geometry { Point, Span }
import ./measures { bearing, wrapped }
import ./room { Table }
import ./seating { Seating }
import ./sight { Scene }

pub const picture_width = 900.0
pub const picture_height = 250.0
pub const horizon = 115.0

// Heights above the floor, in centimeters.
pub const eye_level = 120.0
pub const table_height = 72.0
pub const ceiling_height = 270.0

// The picture shows at least this many degrees, and a margin beside all that she needs.
const narrowest_field = 120.0
const margin_degrees = 22.0

// `heading` is the bearing in the middle of the picture, and `field` is its width in degrees.
pub data Camera { eye: Point, heading: F64, field: F64 }

// A place in the room, where z is its height.
data Vertex { x: F64, y: F64, z: F64 }

pub fn Camera.framing(scene: Scene, seated: Seating) -> Camera {
  eye = seated.viewer.at
  ahead = bearing(seated.viewer.facing)
  ends = seated.subjects(scene).flat_map(it => [it.span(scene).from, it.span(scene).to])
  turns = ends.map(point => wrapped(bearing(eye.toward(point)) - ahead))
  (left, right) = (turns.min() else 0.0, turns.max() else 0.0)
  field = (right - left + 2.0 * margin_degrees).clamp(narrowest_field, 360.0)
  Camera { eye, heading: ahead + (left + right) / 2.0, field }
}

pub fn Camera.width_of(self, degrees: F64) -> F64 { degrees * picture_width / @field }

pub fn Camera.x_of(self, direction: F64) -> F64 {
  picture_width / 2.0 + @width_of(wrapped(direction - @heading))
}

// How large a centimeter looks at some distance.
pub fn Camera.scale_at(self, distance: F64) -> F64 {
  picture_width / @field.to_radians() / distance
}

// The outline of part of a wall, from one share of the way along a span to another.
pub fn Camera.panel(self, span: Span, low: F64, high: F64, from: F64 = 0.0, to: F64 = 1.0) -> Text {
  // Straight edges are bent by the projection, so each is drawn in short pieces.
  pieces = 2 + (measures.distance(span.from, span.to) * (to - from) / 25.0).to_int_clamped()
  top = List.filled_by(pieces + 1, i => {
    share = from + (to - from) * F64(i) / F64(pieces)
    Vertex {
      x: F64(span.from.x) + F64(span.to.x - span.from.x) * share,
      y: F64(span.from.y) + F64(span.to.y - span.from.y) * share,
      z: high,
    }
  })

  @outline(top + top.reversed().map(it => Vertex { ..it, z: low }))
}

pub fn Camera.table_top(self, desk: Table) -> Text {
  rounding = F64(desk.rounding)
  (left, top) = (F64(desk.corner.x) + rounding, F64(desk.corner.y) + rounding)
  (right, bottom) =
    (left + F64(desk.width) - 2.0 * rounding, top + F64(desk.depth) - 2.0 * rounding)

  var rim = List<Vertex>()
  for quarter, (x, y) in [(right, bottom), (left, bottom), (left, top), (right, top)] {
    for step in 0..=6 {
      angle = F64(quarter * 90 + step * 15).to_radians()
      rim.push(Vertex {
        x: x + rounding * angle.cos(),
        y: y + rounding * angle.sin(),
        z: table_height,
      })
    }
  }

  @outline(subdivided(rim))
}

fn subdivided(corners: [Vertex]) -> List<Vertex> {
  var vertices = List<Vertex>()
  for i, a in corners {
    b = corners[(i + 1) % corners.size]
    pieces = 1 + ((b.x - a.x).hypot(b.y - a.y) / 12.0).to_int_clamped()
    for piece in 0..pieces {
      share = F64(piece) / F64(pieces)
      vertices.push(Vertex { x: a.x + (b.x - a.x) * share, y: a.y + (b.y - a.y) * share, z: a.z })
    }
  }

  vertices
}

// An SVG path. A shape that runs off one side of a very wide picture comes back on the other, so
// it's drawn a lap to the left and to the right as well, wherever that shows.
fn Camera.outline(self, vertices: [Vertex]) -> Text {
  var points = List<(F64, F64)>(), turned = 0.0
  for vertex in vertices {
    (east, south) = (vertex.x - F64(@eye.x), vertex.y - F64(@eye.y))
    turned += wrapped(east.atan2(-south).to_degrees() - @heading - turned)
    y = horizon + (eye_level - vertex.z) * @scale_at(east.hypot(south))
    points.push((picture_width / 2.0 + @width_of(turned), y))
  }

  var path = ""
  for lap in [-360.0, 0.0, 360.0] {
    moved = points.map(((x, y)) => (x + @width_of(lap), y))
    if moved.all(it => it.0 < 0.0) or moved.all(it => it.0 > picture_width) { continue }
    path.add("M{moved.map(((x, y)) => "{x.to_fixed(1)} {y.to_fixed(1)}").join(" ")}Z")
  }

  path
}
