// The fixed parts of a room, seen from above. A unit of the drawing is a centimeter.
import ../geometry { Point, Span }
import ../labels { FloorName, Label, pillar_name, shadow_name, shift_past, wall_gap }
import ../measures
import ../room { Window }
import ../sight { Scene }

// How far the sunlight is drawn into the room.
const sunbeam = 170

pub view Floor(scene: Scene) {
  <rect class="floor" width={scene.room.width} height={scene.room.depth}/>
  for i, window in scene.room.windows key i {
    if scene.is_glaring(window) { <Sunlight window={window}/> }
  }
  for i, shadow in scene.room.shadows key i {
    <circle class="shadow" cx={shadow.center.x} cy={shadow.center.y} r={shadow.radius}/>
    <Writing name={shadow_name(shadow)}/>
  }
  for i, desk in scene.room.tables key i {
    <rect
      class="table"
      x={desk.corner.x}
      y={desk.corner.y}
      width={desk.width}
      height={desk.depth}
      rx={desk.rounding}
    />
  }
}

// The light fades in bands, which needs no gradient with an id of its own in each sketch.
view Sunlight(window: Window) {
  <g class="sunlight" transform={along(window.span)}>
    for band in 1..=6 {
      <rect
        x={-length(window.span) / 2.0}
        width={length(window.span)}
        height={sunbeam * band * band / 36}
      />
    }
  </g>
}

// `names` are those by the chairs, which the ones on the walls keep clear of.
pub view Fixtures(scene: Scene, names: List<Label>) {
  plan = scene.room
  has_captions = scene.meeting.needs.has_captions
  is_shared = plan.caption_display is none

  <rect class="walls" x="-5" y="-5" width={plan.width + 10} height={plan.depth + 10}/>
  for i, window in plan.windows key i {
    <Fitting
      span={window.span}
      kind={light_in(scene, window).name}
      label={light_in(scene, window).label}
      names={names}
    />
  }
  <Fitting
    span={plan.screen}
    kind={
      if scene.meeting.has_presentation or (is_shared and has_captions) { "screen" } else { "off" }
    }
    label={if is_shared and has_captions { "Screen and captions" } else { "Screen" }}
    names={names}
  />
  if plan.caption_display is some(display) {
    <Fitting
      span={display}
      kind={if has_captions { "captions" } else { "off" }}
      label="Captions"
      names={names}
    />
  }
  for i, pillar in plan.pillars key i {
    <circle class="pillar" cx={pillar.center.x} cy={pillar.center.y} r={pillar.radius}/>
    <Writing name={pillar_name(pillar)}/>
  }
}

view Writing(name: FloorName) {
  <text x={name.x} y={name.y}>{name.text}</text>
}

pub table Light | label: Str {
  plain         | "Window"
  bright        | "Bright window"
  shaded        | "Blind closed"
}

pub fn light_in(scene: Scene, window: Window) -> Light {
  if scene.is_glaring(window) {
    :bright
  } else if scene.is_shaded(window) {
    :shaded
  } else {
    :plain
  }
}

// A window or a screen, with its name outside the wall.
view Fitting(span: Span, kind: Str, label: Str, names: List<Label>) {
  turn = if span.to.x < span.from.x { 180 } else { 0 }
  shift = shift_past(names, span, label)

  <g class="fitting" data-kind={kind} transform={along(span)}>
    <rect x={-length(span) / 2.0} y="-11" width={length(span)} height="16" rx="3"/>
    <text transform="translate({shift} {-wall_gap}) rotate({turn})">{label}</text>
  </g>
}

fn length(span: Span) -> F64 { measures.distance(span.from, span.to) }

// Puts the origin in the middle of something on a wall, with x along it and y into the room.
fn along(span: Span) -> Text {
  placed(span.middle(), measures.bearing(span.from.toward(span.to)) - 90.0)
}

pub fn placed(point: Point, degrees: F64) -> Text {
  "translate({point.x} {point.y}) rotate({degrees.to_fixed(1)})"
}
