// A seating sketch: the room from above, with who sits where and each line of sight.
import ../geometry { Span }
import ../measures { bearing, gaze }
import ../room { Chair }
import ../seating { Role, Seating, Subject }
import ../sight { Scene, body_radius, can_turn_to }
import ./plan { Fixtures, Floor, placed }

// Room outside the walls, for the names of the windows and screens.
const margin = 50

// How far to one side of its chair the longest name ends, with some to spare for a wider font.
const tag_reach = 175

// `children` are drawn on top, in the room's own centimeters.
pub view Sketch(scene: Scene, seated: Seating?, children: view(), ...svg) {
  (width, depth) = (scene.room.width, scene.room.depth)
  to_wall = scene.room.chairs.map(chair => min(chair.at.x, width - chair.at.x)).min() else width
  side = max(margin, tag_reach - to_wall)

  <svg class="sketch" viewBox="{-side} {-margin} {width + 2 * side} {depth + 2 * margin}" ...>
    <Floor scene={scene}/>
    if seated is some(chosen) {
      // An inner <svg> cuts the wedge off at the walls.
      <svg width={width} height={depth}><Wedge scene={scene} seated={chosen}/></svg>
      for i, subject in chosen.subjects(scene) key i {
        <Sightline scene={scene} seated={chosen} subject={subject}/>
      }
    }
    <Fixtures scene={scene}/>
    for chair in scene.room.chairs key chair.number {
      if seated is some(chosen) {
        <Seat chair={as_seated(chair, chosen)} role={chosen.role_in(chair)}/>
      } else {
        <Seat chair={chair} role={none}/>
      }
    }
    if seated is some(chosen) {
      <Tag chair={chosen.viewer} role={:viewer} text="You"/>
      for chair in chosen.interpreters key chair.number {
        <Tag chair={as_seated(chair, chosen)} role={:interpreter} text="Interpreter"/>
      }
    }
    children()
  </svg>
}

// An interpreter whose chair has its back to her turns it round.
fn as_seated(chair: Chair, seated: Seating) -> Chair {
  eye = seated.viewer.at
  if not seated.interpreters.has(chair) or can_turn_to(chair, eye) { return chair }
  Chair { ..chair, facing: chair.at.toward(eye) }
}

// Her viewing angle.
view Wedge(scene: Scene, seated: Seating) {
  direction = gaze(scene, seated.viewer.at, seated.interpreters) else return
  half = (F64(scene.meeting.needs.angle.degrees) / 2.0).to_radians()
  reach = geometry.longest_wall
  side = (F64(reach) * half.tan()).to_fixed(0)

  <polygon
    class="wedge"
    class.spoiled={not seated.fits_angle(scene)}
    transform={placed(seated.viewer.at, direction)}
    points="0,0 -{side},-{reach} {side},-{reach}"
  />
}

view Sightline(scene: Scene, seated: Seating, subject: Subject) {
  Span { from, to } = subject.span(scene)
  eye = seated.viewer.at

  <polygon
    class="sightline"
    data-to={subject.kind()}
    class.spoiled={seated.trouble_with(scene, subject) is not none}
    points="{eye.x},{eye.y} {from.x},{from.y} {to.x},{to.y}"
  />
}

view Seat(chair: Chair, role: Role?) {
  <g class="seat" data-role={role?.name else "empty"} transform={placed(chair.at, 0.0)}>
    <path
      class="back"
      transform="rotate({bearing(chair.facing).to_fixed(1)})"
      d="M-23 14 A27 27 0 0 0 23 14"
    />
    <circle r={body_radius}/>
    <text>"{chair.number}"</text>
  </g>
}

// A name behind a chair, where it covers no line of sight.
view Tag(chair: Chair, role: Role, text: Str) {
  facing = bearing(chair.facing).to_radians()
  anchor: Literal = if facing.sin() > 0.3 {
    "end"
  } else if facing.sin() < -0.3 {
    "start"
  } else {
    "middle"
  }

  <text
    class="tag"
    data-role={role.name}
    text-anchor={anchor}
    x={(F64(chair.at.x) - 44.0 * facing.sin()).round()}
    y={(F64(chair.at.y) + 52.0 * facing.cos()).round()}
  >
    {text}
  </text>
}
