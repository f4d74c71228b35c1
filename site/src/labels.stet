// Where the names go on a sketch, so that each can be read. A unit is a centimeter of the room.
import ./geometry { Span }
import ./measures { bearing }
import ./room { Chair }
import ./seating { Role, Seating }
import ./sight { Scene, body_radius, can_turn_to }

// How far outside its wall the name of a window or a screen is written.
pub const wall_gap = 30.0

const line_height = 30.0

// This has some to spare, for a wider font.
fn width_of(text: Str) -> F64 { 25.0 + 10.0 * F64(text.size) }

// The space that something takes, around its middle.
data Area { x: F64, y: F64, width: F64, height: F64 }

fn Area.overlaps(self, other: Area) -> Bool {
  2.0 * (@x - other.x).abs() < @width + other.width
    and 2.0 * (@y - other.y).abs() < @height + other.height
}

// A name by a chair. It runs to the right of x by `lean` times its width, and the rest to the left.
pub data Label { role: Role, text: Text, x: F64, y: F64, lean: F64 }

fn Label.area(self) -> Area {
  width = width_of(@text)
  Area { x: @x + (@lean - 0.5) * width, y: @y, width, height: line_height }
}

// An interpreter whose chair has its back to her turns it round.
pub fn as_seated(chair: Chair, seated: Seating) -> Chair {
  eye = seated.viewer.at
  if not seated.interpreters.has(chair) or can_turn_to(chair, eye) { return chair }
  Chair { ..chair, facing: chair.at.toward(eye) }
}

// A name behind a chair covers no line of sight.
fn behind(chair: Chair, role: Role, text: Str) -> Label {
  facing = bearing(chair.facing).to_radians()
  Label {
    role,
    text,
    x: F64(chair.at.x) - 44.0 * facing.sin(),
    y: F64(chair.at.y) + 52.0 * facing.cos(),
    lean: if facing.sin() > 0.3 { 0.0 } else if facing.sin() < -0.3 { 1.0 } else { 0.5 },
  }
}

pub fn chair_labels(scene: Scene, seated: Seating, spare: Chair?) -> List<Label> {
  hers = if seated.unseen(scene).is_empty() { "You" } else { "You, unseen" }
  var names = [behind(seated.viewer, :viewer, hers)] + interpreter_labels(seated)
  if spare is some(chair) { names.push(spare_label(scene.room.chairs, chair, names)) }
  names
}

// Two names that would run into each other become one, between them.
fn interpreter_labels(seated: Seating) -> List<Label> {
  names = seated.interpreters.map(it => behind(as_seated(it, seated), :interpreter, "Interpreter"))
  if names.map(name => name.area()) is [a, b] and a.overlaps(b) {
    (x, y) = ((a.x + b.x) / 2.0, (a.y + b.y) / 2.0)
    return [Label { role: :interpreter, text: "Interpreters", x, y, lean: 0.5 }]
  }

  names
}

// Moves of up to a meter each way, in steps of 10 cm, with the shortest first.
const nudges: List<(F64, F64)> = List
  .filled_by(21 * 21, i => (F64(i % 21 * 10 - 100), F64(i / 21 * 10 - 100)))
  .sorted_by(((x, y)) => x.hypot(y))

// This name gives way to the others, and moves no more than it has to.
fn spare_label(chairs: [Chair], spare: Chair, names: [Label]) -> Label {
  usual = behind(spare, :spare, "Spare")
  start = usual.area()
  taken = names.map(name => name.area()) + chairs.map(seat_area)
  (x, y) = nudges.first_where(((east, south)) => {
    area = Area { ..start, x: start.x + east, y: start.y + south }
    not taken.any(other => other.overlaps(area))
  }) else return usual

  Label { ..usual, x: usual.x + x, y: usual.y + y }
}

fn seat_area(chair: Chair) -> Area {
  across = F64(2 * body_radius)
  Area { x: F64(chair.at.x), y: F64(chair.at.y), width: across, height: across }
}

// 0, 10, -10, 20 and so on, for the whole of the longest wall.
const slides: List<F64> = List.filled_by(
  geometry.longest_wall / 10 + 1,
  i => F64((i + 1) / 2 * if i % 2 == 1 { 10 } else { -10 }),
)

// How far clockwise the name of a window or a screen moves along its wall, to clear the others.
pub fn slide_past(names: [Label], span: Span, text: Str) -> F64 {
  slides.first_where(slide => {
    area = wall_area(span, text, slide)
    not names.any(name => name.area().overlaps(area))
  }) else 0.0
}

fn wall_area(span: Span, text: Str, slide: F64) -> Area {
  along = bearing(span.from.toward(span.to)).to_radians()
  (east, south) = (along.sin(), -along.cos())
  Area {
    x: F64(span.middle().x) + slide * east + wall_gap * south,
    y: F64(span.middle().y) + slide * south - wall_gap * east,
    width: width_of(text) * east.abs() + line_height * south.abs(),
    height: width_of(text) * south.abs() + line_height * east.abs(),
  }
}
