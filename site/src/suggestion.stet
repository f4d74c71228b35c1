// The page's promises. Only this file can make a Suggestion, and it's proved that each one keeps
// them, however the search came by its seating.
import ./geometry { Point, Span, is_clear }
import ./room { Chair }
import ./schedule { clash, is_free }
import ./seating { Seating }
import ./sight { Scene }

pub type Suggestion { pub readonly scene: Scene, pub readonly seating: Seating }
  claim is_free(@scene.room.diary, @scene.meeting.day, @scene.meeting.period)
  claim has_one_seat_each(@scene, @seating)
  claim has_clear_sightlines(@scene, @seating)
  claim is_within_her_angle(@scene, @seating)
  claim has_readable_faces(@scene, @seating)

pub fn Suggestion.of(scene: Scene, seating: Seating) -> Suggestion? {
  claim if result is some(made) { made.scene == scene and made.seating == seating }

  if clash(scene.room.diary, scene.meeting.day, scene.meeting.period) is not none { return none }
  if not seating.seats_everyone(scene) or not seating.fits_angle(scene) { return none }
  if seating.subjects(scene).any(it => seating.trouble_with(scene, it) is not none) { return none }

  prove every chair in faces(seating) { scene.glare_behind(seating.viewer.at, chair) is none }
  prove every point: Point {
    if is_focal(scene, seating, point) { scene.focal_points(seating.interpreter).has(point) }
  }

  Suggestion { scene, seating }
}

// The promises are spelled out afresh below, so that a slip in the checks can't also change them.

spec fn interpreters(seating: Seating) -> [Chair] {
  if seating.interpreter is some(chair) { [chair] } else { [] }
}

spec fn faces(seating: Seating) -> [Chair] { seating.speakers + interpreters(seating) }

spec fn screens(scene: Scene) -> [Span] {
  slides = if scene.meeting.has_presentation { [scene.room.screen] } else { [] }
  captions = scene.room.caption_display else scene.room.screen
  if scene.meeting.needs.has_captions { slides + [captions] } else { slides }
}

// Each attendee has exactly one of the room's chairs, including the interpreter.
spec fn has_one_seat_each(scene: Scene, seating: Seating) -> Bool {
  chairs = [seating.viewer] + seating.speakers + seating.listeners + interpreters(seating)

  1 + seating.speakers.size + seating.listeners.size == scene.meeting.head_count
    and seating.speakers.size == scene.meeting.speakers
    and interpreters(seating).size == (if scene.meeting.needs.has_interpreter { 1 } else { 0 })
    and (every chair in chairs { scene.room.chairs.has(chair) })
    and every i in 0..chairs.size {
      every j in 0..i { chairs[i].at != chairs[j].at }
    }
}

// No pillar or occupied seat blocks her view of a required face or screen.
spec fn has_clear_sightlines(scene: Scene, seating: Seating) -> Bool {
  (every chair in faces(seating) {
    is_in_plain_view(scene, seating, Span { from: chair.at, to: chair.at }, chair)
  }) and every screen in screens(scene) { is_in_plain_view(scene, seating, screen, none) }
}

// Each view passes a pillar by 8 cm, which is half a face, and a person's middle by 28 cm.
spec fn is_in_plain_view(scene: Scene, seating: Seating, target: Span, owner: Chair?) -> Bool {
  eye = seating.viewer.at

  (every pillar in scene.room.pillars { is_clear(eye, target, pillar.center, pillar.radius + 8) })
    and every sitter in faces(seating) + seating.listeners {
      owner == sitter or is_clear(eye, target, sitter.at, 28)
    }
}

// The corners of a 40 cm square round the interpreter, and both edges of each screen, all fall
// within her chosen viewing angle.
spec fn is_within_her_angle(scene: Scene, seating: Seating) -> Bool {
  eye = seating.viewer.at

  every a: Point {
    every b: Point {
      if is_focal(scene, seating, a) and is_focal(scene, seating, b) {
        scene.meeting.needs.angle.covers(eye.toward(a), eye.toward(b))
      }
    }
  }
}

spec fn is_focal(scene: Scene, seating: Seating, point: Point) -> Bool {
  (any chair in interpreters(seating) {
    (point.x - chair.at.x).abs() == 20 and (point.y - chair.at.y).abs() == 20
  }) or any screen in screens(scene) { screen.from == point or screen.to == point }
}

// No required face is too far away, in the dark, or in front of a sunny window that isn't shaded.
spec fn has_readable_faces(scene: Scene, seating: Seating) -> Bool {
  eye = seating.viewer.at

  every chair in faces(seating) {
    eye.is_near(chair.at, scene.meeting.needs.reach)
      and (every shadow in scene.room.shadows {
        not shadow.center.is_near(chair.at, shadow.radius)
      })
      and every window in scene.room.windows {
        not window.is_sunny(scene.meeting.period)
          or (window.has_blind and scene.closed_blinds.has(window.wall))
          or is_clear(eye, window.span, chair.at, 28)
      }
  }
}
