// The room as she would see it from her chair.
import ../camera { Camera, ceiling_height, eye_level, horizon, picture_height, picture_width }
import ../geometry { Disc, Point, Span }
import ../measures { bearing, distance }
import ../room { Chair, Room }
import ../seating { Seating }
import ../sight { Scene, can_turn_to }
import ./figure { Aspect, Figure, Legs }
import ./plan { light_in }

type Upright = person(Chair) | pillar(Disc)

pub view Panorama(scene: Scene, seated: Seating) {
  <figure>
    <Picture scene={scene} seated={seated}/>
    <figcaption>"The view from chair {seated.viewer.number}"</figcaption>
  </figure>
}

view Picture(scene: Scene, seated: Seating) {
  live lens = Camera.framing(scene, seated)

  <svg
    class="panorama"
    viewBox="0 0 {picture_width} {picture_height}"
    role="img"
    aria-label="A drawing of the people and screens around you"
  >
    <rect class="ceiling" width={picture_width} height={horizon}/>
    <rect class="ground" y={horizon} width={picture_width} height={picture_height - horizon}/>
    <Walls scene={scene} lens={@lens}/>
    <Screens scene={scene} lens={@lens}/>
    for chair in seated.others() key chair.number { <Legs transform={standing(@lens, chair.at)}/> }
    for i, desk in scene.room.tables key i { <path class="table" d={@lens.table_top(desk)}/> }
    for i, upright in far_to_near(scene, seated) key i {
      match upright {
        :person(chair) => {
          role = seated.role_in(chair) else continue
          <Figure
            number={chair.number}
            role={role}
            aspect={aspect_of(scene, seated, chair)}
            transform={standing(@lens, chair.at)}
          />
        }
        :pillar(disc) => <rect
          class="pillar"
          transform={standing(@lens, disc.center)}
          x={-disc.radius}
          y={eye_level - ceiling_height}
          width={2 * disc.radius}
          height={ceiling_height}
        />
      }
    }
    <AngleMarks scene={scene} seated={seated} lens={@lens}/>
  </svg>
}

view Walls(scene: Scene, lens: Camera) {
  for i, wall in walls_of(scene.room) key i {
    <path class="wall" class.side={i % 2 == 1} d={lens.panel(wall, 0.0, ceiling_height)}/>
  }
  for i, window in scene.room.windows key i {
    light = light_in(scene, window)
    <g class="window" data-light={light.name}>
      if light == :shaded {
        for slat in 0..10 {
          low = 70.0 + 17.0 * F64(slat)
          <path d={lens.panel(window.span, low, low + 17.0)}/>
        }
      } else {
        for pane in 0..4 {
          from = F64(pane) / 4.0
          <path d={lens.panel(window.span, 70.0, 240.0, from: from, to: from + 0.25)}/>
        }
      }
    </g>
  }
}

view Screens(scene: Scene, lens: Camera) {
  (screen, captions) = (scene.room.screen, scene.room.caption_screen())

  <path
    class="screen"
    class.on={scene.meeting.has_presentation}
    d={lens.panel(screen, 90.0, 200.0)}
  />
  if scene.meeting.has_presentation {
    for bar in 0..4 {
      from = 0.14 + 0.19 * F64(bar)
      <path
        class="chart"
        d={lens.panel(screen, 134.0, 150.0 + 12.0 * F64(bar), from: from, to: from + 0.14)}
      />
    }
  }
  if scene.room.caption_display is not none or scene.meeting.needs.has_captions {
    <path class="screen" d={lens.panel(captions, 90.0, 126.0)}/>
  }
  if scene.meeting.needs.has_captions {
    <path class="caption" d={lens.panel(captions, 111.0, 118.0, from: 0.08, to: 0.92)}/>
    <path class="caption" d={lens.panel(captions, 98.0, 105.0, from: 0.08, to: 0.62)}/>
  }
}

view AngleMarks(scene: Scene, seated: Seating, lens: Camera) {
  direction = seated.fan(scene).middle() else return
  degrees = scene.meeting.needs.angle.degrees
  half = (lens.width_of(F64(degrees)) / 2.0).round()

  <g class="angle" transform="translate({lens.x_of(direction).round()} 0)">
    <path d="M{-half} {picture_height}V14H{half}V{picture_height}"/>
    <rect x="-34" y="4" width="68" height="20" rx="10"/>
    <text y="18.5">"Your {degrees}°"</text>
  </g>
}

fn walls_of(plan: Room) -> List<Span> {
  corners = [(0, 0), (plan.width, 0), (plan.width, plan.depth), (0, plan.depth)].map(
    ((x, y)) => Point { x, y }
  )
  List.filled_by(4, i => Span { from: corners[i], to: corners[(i + 1) % 4] })
}

// What's nearer is drawn later, and so covers what's behind it.
fn far_to_near(scene: Scene, seated: Seating) -> List<Upright> {
  people = seated.others().map(chair => (chair.at, Upright.person(chair)))
  pillars = scene.room.pillars.map(disc => (disc.center, Upright.pillar(disc)))
  (people + pillars).sorted_by(it => -distance(seated.viewer.at, it.0)).map(it => it.1)
}

// Puts the origin at eye level above a point, and makes a unit look like a centimeter there.
fn standing(lens: Camera, point: Point) -> Text {
  x = lens.x_of(bearing(lens.eye.toward(point)))
  "translate({x.to_fixed(1)} {horizon}) scale({lens.scale_at(distance(lens.eye, point)).to_fixed(3)})"
}

fn aspect_of(scene: Scene, seated: Seating, chair: Chair) -> Aspect {
  eye = seated.viewer.at
  if scene.glare_behind(eye, chair) is not none or scene.is_in_shadow(chair) { return :silhouette }
  if seated.interpreters.has(chair) or can_turn_to(chair, eye) { :lit } else { :back }
}
