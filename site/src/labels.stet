// Where the names go on a sketch, so that each can be read. A unit is a centimeter of the room.
import ./geometry { Disc, Point, Span }
import ./measures { bearing }
import ./room { Chair, Room }
import ./seating { Role, Seating }
import ./sight { Scene, can_turn_to }

// How far outside its wall the name of a window or a screen is written.
pub const wall_gap = 30.0

// The ring round a chair that would work. Names keep clear of it, whether or not it's drawn.
pub const ring_radius = 34
const ring_clearance = F64(ring_radius + 2)

// How much nearer a name is to its own chair than to the next, at the least.
const lead = 1.0

const line_height = 30.0

// This has some to spare, for a wider font.
fn width_of(text: Str) -> F64 { 25.0 + 10.0 * F64(text.size) }

// The space that something takes, around its middle.
data Area { x: F64, y: F64, width: F64, height: F64 }

fn Area.overlaps(self, other: Area) -> Bool {
  2.0 * (@x - other.x).abs() < @width + other.width
    and 2.0 * (@y - other.y).abs() < @height + other.height
}

// From its nearest edge.
fn Area.gap_to(self, point: Point) -> F64 {
  across = (@x - F64(point.x)).abs() - @width / 2.0
  down = (@y - F64(point.y)).abs() - @height / 2.0
  max(across, 0.0).hypot(max(down, 0.0))
}

// Which part of a name is at its x, in SVG's words, and how much of it then lies to the right.
pub table Anchor | share_to_right: F64 {
  start          | 1.0
  middle         | 0.5
  end            | 0.0
}

// A name by a chair.
pub data Label {
  role: Role,
  text: Text,
  x: F64,
  y: F64,
  anchor: Anchor,
  // Where to mark her, if this is her name and an interpreter can't see her.
  unseen_at: Point? = none,
}

fn Label.area(self) -> Area {
  width = width_of(@text)
  Area { x: @x + (@anchor.share_to_right - 0.5) * width, y: @y, width, height: line_height }
}

// An interpreter whose chair has its back to her turns it round.
pub fn as_seated(chair: Chair, seated: Seating) -> Chair {
  eye = seated.viewer.at
  if not seated.interpreters.has(chair) or can_turn_to(chair, eye) { return chair }
  Chair { ..chair, facing: chair.at.toward(eye) }
}

// A name behind a chair covers no line of sight.
fn behind(chair: Chair, role: Role, text: Str) -> Label {
  facing = bearing(chair.facing).to_radians()
  Label {
    role,
    text,
    x: F64(chair.at.x) - 44.0 * facing.sin(),
    y: F64(chair.at.y) + 52.0 * facing.cos(),
    anchor: if facing.sin() > 0.3 { :end } else if facing.sin() < -0.3 { :start } else { :middle },
  }
}

// Each name gives way to those before it.
pub fn chair_labels(scene: Scene, seated: Seating, spare: Chair?) -> List<Label> {
  plan = scene.room
  var names: List<Label> = [her_name(scene, seated)]

  interpreters = seated.interpreters.map(it => as_seated(it, seated))
  if shared_name(plan, interpreters, names) is some(both) {
    names.push(both)
  } else {
    for chair in interpreters {
      names.push(name_by(plan, chair, :interpreter, "Interpreter", names))
    }
  }

  if spare is some(chair) { names.push(name_by(plan, chair, :spare, "Spare", names)) }
  names
}

fn her_name(scene: Scene, seated: Seating) -> Label {
  (plan, her) = (scene.room, seated.viewer)
  if seated.unseen(scene).is_empty() { return name_by(plan, her, :viewer, "You", []) }
  Label { ..name_by(plan, her, :viewer, "You, unseen", []), unseen_at: her.at }
}

// In a room that's too crowded to have a clear place for it, a name stays behind its chair.
fn name_by(plan: Room, chair: Chair, role: Role, text: Str, names: [Label]) -> Label {
  usual = behind(chair, role, text)
  settled(plan, usual, [chair.at], names) else usual
}

// Two names that would run into each other become one, if there's a place for it by both chairs.
fn shared_name(plan: Room, interpreters: [Chair], names: [Label]) -> Label? {
  [a, b] = interpreters.map(it => behind(it, :interpreter, "Interpreter").area()) else return none
  if not a.overlaps(b) { return none }
  (x, y) = ((a.x + b.x) / 2.0, (a.y + b.y) / 2.0)
  between = Label { role: :interpreter, text: "Interpreters", x, y, anchor: :middle }
  settled(plan, between, interpreters.map(it => it.at), names)
}

// Moves of up to a meter each way, in steps of 10 cm, with the shortest first.
const nudges: List<(F64, F64)> = List
  .filled_by(21 * 21, i => (F64(i % 21 * 10 - 100), F64(i / 21 * 10 - 100)))
  .sorted_by(((x, y)) => x.hypot(y))

// The name in its usual place, or else centered as near there as it can be. It has to be clear of
// the rings and the other writing, and plainly nearest the chairs at `own`.
fn settled(plan: Room, usual: Label, own: [Point], names: [Label]) -> Label? {
  taken = names.map(name => name.area()) + floor_name_areas(plan)
  others = plan.chairs.map(chair => chair.at).filter(at => not own.has(at))
  if usual.area().will_do(own, others, taken) { return usual }

  centered = Area { ..usual.area(), x: usual.x }
  for (east, south) in nudges {
    area = Area { ..centered, x: centered.x + east, y: centered.y + south }
    if area.will_do(own, others, taken) {
      return Label { ..usual, x: area.x, y: area.y, anchor: :middle }
    }
  }

  none
}

fn Area.will_do(self, own: [Point], others: [Point], taken: [Area]) -> Bool {
  own.all(at => @gap_to(at) >= ring_clearance)
    and not taken.any(other => @overlaps(other))
    and @is_nearest(own, others)
    and Area { ..self, width: 0.0, height: 0.0 }.is_nearest(own, others)
}

fn Area.is_nearest(self, own: [Point], others: [Point]) -> Bool {
  own.all(at => {
    least = @gap_to(at) + lead
    others.all(other => @gap_to(other) >= least)
  })
}

// The name of a pillar or a dark patch, which is written just below it.
pub data FloorName { text: Text, x: Int, y: Int }

pub fn shadow_name(shadow: Disc) -> FloorName { below(shadow, "Poorly lit") }

pub fn pillar_name(pillar: Disc) -> FloorName { below(pillar, "Pillar") }

fn below(disc: Disc, text: Str) -> FloorName {
  FloorName { text, x: disc.center.x, y: disc.center.y + disc.radius + 16 }
}

fn floor_name_areas(plan: Room) -> List<Area> {
  (plan.shadows.map(shadow_name) + plan.pillars.map(pillar_name)).map(it => Area {
    x: F64(it.x),
    y: F64(it.y),
    width: width_of(it.text),
    height: line_height,
  })
}

// 0, 10, -10, 20 and so on, for the whole of the longest wall.
const shifts: List<F64> = List.filled_by(
  geometry.longest_wall / 10 + 1,
  i => F64((i + 1) / 2 * if i % 2 == 1 { 10 } else { -10 }),
)

// How far clockwise the name of a window or a screen moves along its wall, to clear the others.
pub fn shift_past(names: [Label], span: Span, text: Str) -> F64 {
  shifts.first_where(shift => {
    area = wall_area(span, text, shift)
    not names.any(name => name.area().overlaps(area))
  }) else 0.0
}

fn wall_area(span: Span, text: Str, shift: F64) -> Area {
  along = bearing(span.from.toward(span.to)).to_radians()
  (east, south) = (along.sin(), -along.cos())
  Area {
    x: F64(span.middle().x) + shift * east + wall_gap * south,
    y: F64(span.middle().y) + shift * south - wall_gap * east,
    width: width_of(text) * east.abs() + line_height * south.abs(),
    height: width_of(text) * south.abs() + line_height * east.abs(),
  }
}
