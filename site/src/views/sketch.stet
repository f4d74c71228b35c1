// A seating sketch: the room from above, with who sits where and each line of sight.
import ../geometry { Span }
import ../measures { bearing, gaze }
import ../room { Chair }
import ../seating { Role, Seating, Subject }
import ../sight { Scene, body_radius, can_turn_to }
import ./plan { Fixtures, Floor, placed }

// Room outside the walls, for the names of the windows and screens.
const margin = 50

// How far to one side of its chair the longest name ends, with some to spare for a wider font.
const tag_reach = 175

// The space that "Interpreter" takes, with some to spare too.
const tag_width = 135.0
const tag_height = 30.0

// `children` are drawn on top, in the room's own centimeters.
pub view Sketch(scene: Scene, seated: Seating?, children: view(), ...svg) {
  (width, depth) = (scene.room.width, scene.room.depth)
  to_wall = scene.room.chairs.map(chair => min(chair.at.x, width - chair.at.x)).min() else width
  side = max(margin, tag_reach - to_wall)

  <svg class="sketch" viewBox="{-side} {-margin} {width + 2 * side} {depth + 2 * margin}" ...>
    <Floor scene={scene}/>
    if seated is some(chosen) {
      // An inner <svg> cuts the wedge off at the walls.
      <svg width={width} height={depth}><Wedge scene={scene} seated={chosen}/></svg>
      for i, subject in chosen.subjects(scene) key i {
        <Sightline scene={scene} seated={chosen} subject={subject}/>
      }
    }
    <Fixtures scene={scene}/>
    for chair in scene.room.chairs key chair.number {
      if seated is some(chosen) {
        <Seat chair={as_seated(chair, chosen)} role={chosen.role_in(chair)}/>
      } else {
        <Seat chair={chair} role={none}/>
      }
    }
    if seated is some(chosen) {
      if chosen.unseen(scene).is_empty() {
        <Tag spot={behind(chosen.viewer)} role={:viewer} text="You"/>
      } else {
        <g class="unseen">
          <circle cx={chosen.viewer.at.x} cy={chosen.viewer.at.y} r="29"/>
          <Tag spot={behind(chosen.viewer)} role={:viewer} text="You, unseen"/>
        </g>
      }
      <InterpreterTags seated={chosen}/>
    }
    children()
  </svg>
}

// An interpreter whose chair has its back to her turns it round.
fn as_seated(chair: Chair, seated: Seating) -> Chair {
  eye = seated.viewer.at
  if not seated.interpreters.has(chair) or can_turn_to(chair, eye) { return chair }
  Chair { ..chair, facing: chair.at.toward(eye) }
}

// Her viewing angle.
view Wedge(scene: Scene, seated: Seating) {
  direction = gaze(scene, seated.viewer.at, seated.interpreters) else return
  half = (F64(scene.meeting.needs.angle.degrees) / 2.0).to_radians()
  reach = geometry.longest_wall
  side = (F64(reach) * half.tan()).to_fixed(0)

  <polygon
    class="wedge"
    class.spoiled={not seated.fits_angle(scene)}
    transform={placed(seated.viewer.at, direction)}
    points="0,0 -{side},-{reach} {side},-{reach}"
  />
}

view Sightline(scene: Scene, seated: Seating, subject: Subject) {
  Span { from, to } = subject.span(scene)
  eye = seated.viewer.at

  <polygon
    class="sightline"
    data-to={subject.kind()}
    class.spoiled={seated.trouble_with(scene, subject) is not none}
    points="{eye.x},{eye.y} {from.x},{from.y} {to.x},{to.y}"
  />
}

view Seat(chair: Chair, role: Role?) {
  <g class="seat" data-role={role?.name else "empty"} transform={placed(chair.at, 0.0)}>
    <path
      class="back"
      transform="rotate({bearing(chair.facing).to_fixed(1)})"
      d="M-23 14 A27 27 0 0 0 23 14"
    />
    <circle r={body_radius}/>
    <text>"{chair.number}"</text>
  </g>
}

// Where a name goes. It runs to the right of x by `lean` times its width, and the rest to the left.
data TagSpot { x: F64, y: F64, lean: F64 }

// A name behind a chair covers no line of sight.
fn behind(chair: Chair) -> TagSpot {
  facing = bearing(chair.facing).to_radians()
  TagSpot {
    x: F64(chair.at.x) - 44.0 * facing.sin(),
    y: F64(chair.at.y) + 52.0 * facing.cos(),
    lean: if facing.sin() > 0.3 { 0.0 } else if facing.sin() < -0.3 { 1.0 } else { 0.5 },
  }
}

fn TagSpot.middle(self) -> F64 { @x + (@lean - 0.5) * tag_width }

// Two names that would run into each other become one, between them.
view InterpreterTags(seated: Seating) {
  spots = seated.interpreters.map(chair => behind(as_seated(chair, seated)))

  if spots is [a, b]
      and (a.middle() - b.middle()).abs() < tag_width
      and (a.y - b.y).abs() < tag_height {
    shared = TagSpot { x: (a.middle() + b.middle()) / 2.0, y: (a.y + b.y) / 2.0, lean: 0.5 }
    <Tag spot={shared} role={:interpreter} text="Interpreters"/>
  } else {
    for i, spot in spots key i {
      <Tag spot={spot} role={:interpreter} text="Interpreter"/>
    }
  }
}

view Tag(spot: TagSpot, role: Role, text: Str) {
  anchor: Literal = if spot.lean < 0.5 {
    "end"
  } else if spot.lean > 0.5 {
    "start"
  } else {
    "middle"
  }

  <text
    class="tag"
    data-role={role.name}
    text-anchor={anchor}
    x={spot.x.round()}
    y={spot.y.round()}
  >
    {text}
  </text>
}
