// A seating sketch: the room from above, with who sits where and each line of sight.
import ../geometry { Span }
import ../labels { Label, as_seated, chair_labels }
import ../measures { bearing }
import ../room { Chair }
import ../seating { Role, Seating, Subject }
import ../sight { Scene, body_radius }
import ./plan { Fixtures, Floor, placed }

// Room outside the walls, for the names of the windows and screens.
const margin = 50

// How far to one side of its chair the longest name ends, with some to spare for a wider font.
const tag_reach = 175

// `children` are drawn on top, in the room's own centimeters.
pub view Sketch(scene: Scene, seated: Seating?, spare: Chair? = none, children: view(), ...svg) {
  (width, depth) = (scene.room.width, scene.room.depth)
  to_wall = scene.room.chairs.map(chair => min(chair.at.x, width - chair.at.x)).min() else width
  side = max(margin, tag_reach - to_wall)
  names = seated.map(chosen => chair_labels(scene, chosen, spare)) else []

  <svg class="sketch" viewBox="{-side} {-margin} {width + 2 * side} {depth + 2 * margin}" ...>
    <Floor scene={scene}/>
    if seated is some(chosen) {
      // An inner <svg> cuts the wedge off at the walls.
      <svg width={width} height={depth}><Wedge scene={scene} seated={chosen}/></svg>
      for i, subject in chosen.subjects(scene) key i {
        <Sightline scene={scene} seated={chosen} subject={subject}/>
      }
    }
    <Fixtures scene={scene} names={names}/>
    for chair in scene.room.chairs key chair.number {
      if seated is some(chosen) {
        <Seat chair={as_seated(chair, chosen)} role={chosen.role_with(spare, chair)}/>
      } else {
        <Seat chair={chair} role={none}/>
      }
    }
    for i, name in names key i {
      if name.unseen_at is some(her) {
        <g class="unseen">
          <circle cx={her.x} cy={her.y} r="29"/>
          <Tag name={name}/>
        </g>
      } else {
        <Tag name={name}/>
      }
    }
    children()
  </svg>
}

// Her viewing angle.
view Wedge(scene: Scene, seated: Seating) {
  direction = seated.fan(scene).middle() else return
  half = (F64(scene.meeting.needs.angle.degrees) / 2.0).to_radians()
  reach = geometry.longest_wall
  side = (F64(reach) * half.tan()).to_fixed(0)

  <polygon
    class="wedge"
    class.spoiled={not seated.fits_angle(scene)}
    transform={placed(seated.viewer.at, direction)}
    points="0,0 -{side},-{reach} {side},-{reach}"
  />
}

view Sightline(scene: Scene, seated: Seating, subject: Subject) {
  Span { from, to } = subject.span(scene)
  eye = seated.viewer.at

  <polygon
    class="sightline"
    data-to={subject.kind()}
    class.spoiled={seated.trouble_with(scene, subject) is not none}
    points="{eye.x},{eye.y} {from.x},{from.y} {to.x},{to.y}"
  />
}

view Seat(chair: Chair, role: Role?) {
  <g class="seat" data-role={role?.name else "empty"} transform={placed(chair.at, 0.0)}>
    <path
      class="back"
      transform="rotate({bearing(chair.facing).to_fixed(1)})"
      d="M-23 14 A27 27 0 0 0 23 14"
    />
    <circle r={body_radius}/>
    <text>"{chair.number}"</text>
  </g>
}

view Tag(name: Label) {
  <text
    class="tag"
    data-role={name.role.name}
    text-anchor={name.anchor.name}
    x={name.x.round()}
    y={name.y.round()}
  >
    {name.text}
  </text>
}
