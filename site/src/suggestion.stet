// The page's promises. Only this file can make a Suggestion, and it's proved that each one keeps
// them, however the search came by its seating.
import ./geometry { Angle, Arrow, Disc, Point, Span, is_all_clear, is_clear, longest_wall }
import ./meeting { Meeting }
import ./room { Chair, Wall, Window }
import ./schedule { clash, is_free }
import ./seating { Seating, Subject }
import ./sight { Scene, Team }

part proofs/suggestion

pub type Suggestion { pub readonly scene: Scene, pub readonly seating: Seating }
  claim is_free(@scene.room.diary, @scene.meeting.day, @scene.meeting.period)
  claim has_one_seat_each(@scene, @seating)
  claim has_clear_sightlines(@scene, @seating)
  claim shows_all_of_each_interpreter(@scene, @seating)
  claim is_within_her_angle(@scene, @seating)
  claim has_readable_faces(@scene, @seating)
  claim is_usable(@scene, @seating)
  claim lets_her_be_seen(@scene, @seating)

pub fn Suggestion.of(scene: Scene, seating: Seating) -> Suggestion? {
  // The checks ask for no more than the rules do.
  claim (result is not none) == keeps_every_rule(scene, seating)
  claim if result is some(made) { made.scene == scene and made.seating == seating }

  proof the_checks_pass(scene, seating)
  if clash(scene.room.diary, scene.meeting.day, scene.meeting.period) is not none { return none }
  if not seating.seats_everyone(scene) or not seating.fits_angle(scene) { return none }
  if seating.subjects(scene).any(it => seating.trouble_with(scene, it) is not none) { return none }
  if seating.interpreters.any(it => seating.hindrance_to(scene, it) is not none) { return none }

  proof the_angle_is_checked(scene, seating)
  proof each_subject_is_checked(scene, seating)
  prove has_one_seat_each(scene, seating)
  prove lets_her_be_seen(scene, seating)
  Suggestion { scene, seating }
}

// The promises are spelled out afresh below, so that a slip in the checks can't also change them.

pub spec fn keeps_every_rule(scene: Scene, seating: Seating) -> Bool {
  is_free(scene.room.diary, scene.meeting.day, scene.meeting.period)
    and has_one_seat_each(scene, seating)
    and has_clear_sightlines(scene, seating)
    and shows_all_of_each_interpreter(scene, seating)
    and is_within_her_angle(scene, seating)
    and has_readable_faces(scene, seating)
    and is_usable(scene, seating)
    and lets_her_be_seen(scene, seating)
}

pub spec fn faces(seating: Seating) -> [Chair] { seating.speakers + seating.interpreters }

pub spec fn screens(scene: Scene) -> [Span] {
  slides = if scene.meeting.has_presentation { [scene.room.screen] } else { [] }
  captions = scene.room.caption_display else scene.room.screen
  if scene.meeting.needs.has_captions { slides + [captions] } else { slides }
}

pub spec fn interpreters_wanted(meeting: Meeting) -> Int {
  if meeting.needs.has_interpreter {
    if meeting.has_two_interpreters { 2 } else { 1 }
  } else {
    0
  }
}

// Each attendee has exactly one of the room's chairs, including the interpreters.
spec fn has_one_seat_each(scene: Scene, seating: Seating) -> Bool {
  chairs = [seating.viewer] + seating.speakers + seating.listeners + seating.interpreters

  1 + seating.speakers.size + seating.listeners.size == scene.meeting.head_count
    and seating.speakers.size == scene.meeting.speakers
    and seating.interpreters.size == interpreters_wanted(scene.meeting)
    and (every chair in chairs { scene.room.chairs.has(chair) })
    and every i in 0..chairs.size {
      every j in 0..i { chairs[i].at != chairs[j].at }
    }
}

// No pillar or occupied seat blocks her view of a required face or screen.
pub spec fn has_clear_sightlines(scene: Scene, seating: Seating) -> Bool {
  (every chair in faces(seating) {
    is_in_plain_view(scene, seating, Span { from: chair.at, to: chair.at }, chair)
  }) and every screen in screens(scene) { is_in_plain_view(scene, seating, screen, none) }
}

// Each view passes a pillar by 8 cm, which is half a face, and a person's middle by 28 cm.
spec fn is_in_plain_view(scene: Scene, seating: Seating, target: Span, owner: Chair?) -> Bool {
  eye = seating.viewer.at

  (every pillar in scene.room.pillars { is_clear(eye, target, pillar.center, pillar.radius + 8) })
    and every sitter in faces(seating) + seating.listeners {
      owner == sitter or is_clear(eye, target, sitter.at, 28)
    }
}

// No pillar or occupied seat covers any of an interpreter's 40 cm. There's no margin here.
pub spec fn shows_all_of_each_interpreter(scene: Scene, seating: Seating) -> Bool {
  eye = seating.viewer.at

  every chair in seating.interpreters {
    whole = Disc { center: chair.at, radius: 20 }

    (every pillar in scene.room.pillars { is_all_clear(eye, whole, pillar) })
      and every sitter in faces(seating) + seating.listeners {
        sitter == chair or is_all_clear(eye, whole, Disc { center: sitter.at, radius: 20 })
      }
  }
}

// The corners of a 40 cm square round each interpreter, and both edges of each screen, all fall
// within her chosen viewing angle. The square stops at the edge of the plan.
spec fn is_within_her_angle(scene: Scene, seating: Seating) -> Bool {
  eye = seating.viewer.at

  every a: Point {
    every b: Point {
      if is_focal(scene, seating, a) and is_focal(scene, seating, b) {
        scene.meeting.needs.angle.covers(eye.toward(a), eye.toward(b))
      }
    }
  }
}

spec fn is_focal(scene: Scene, seating: Seating, point: Point) -> Bool {
  (any chair in seating.interpreters {
    is_at_a_side(point.x, chair.at.x) and is_at_a_side(point.y, chair.at.y)
  }) or any screen in screens(scene) { screen.from == point or screen.to == point }
}

spec fn is_at_a_side(place: Int, middle: Int) -> Bool {
  place == max(middle - 20, 0) or place == min(middle + 20, longest_wall)
}

// No required face is too far away, or badly lit.
spec fn has_readable_faces(scene: Scene, seating: Seating) -> Bool {
  eye = seating.viewer.at

  every chair in faces(seating) {
    eye.is_near(chair.at, scene.meeting.needs.reach) and is_well_lit(scene, eye, chair)
  }
}

// Someone isn't in the dark, or in front of a sunny window that isn't shaded.
spec fn is_well_lit(scene: Scene, eye: Point, chair: Chair) -> Bool {
  (every shadow in scene.room.shadows { not shadow.center.is_near(chair.at, shadow.radius) })
    and every window in scene.room.windows {
      not gets_sun(scene, window)
        or (window.has_blind and scene.closed_blinds.has(window.wall))
        or is_clear(eye, window.span, chair.at, 28)
    }
}

spec fn gets_sun(scene: Scene, window: Window) -> Bool {
  (start, end) = (scene.meeting.period.start, scene.meeting.period.end)

  match window.wall {
    :north => false
    :east => start < 11 * 60 and end > 7 * 60
    :south => start < 15 * 60 and end > 10 * 60 + 30
    :west => start < 19 * 60 and end > 14 * 60
  }
}

// She needn't look behind her, no speaker has their back to her, each interpreter has room to sign,
// and each screen can be read.
spec fn is_usable(scene: Scene, seating: Seating) -> Bool {
  viewer = seating.viewer

  (every chair in faces(seating) { is_ahead_of(viewer, chair.at) })
    and (every chair in seating.speakers { is_ahead_of(chair, viewer.at) })
    and (every chair in seating.interpreters { not viewer.at.is_near(chair.at, 120) })
    and every screen in screens(scene) {
      is_ahead_of(viewer, screen.from)
        and is_ahead_of(viewer, screen.to)
        and is_legible(screen, viewer.at)
    }
}

spec fn is_ahead_of(chair: Chair, point: Point) -> Bool {
  Angle.deg_110.covers(chair.facing, Arrow { x: point.x - chair.at.x, y: point.y - chair.at.y })
}

// From the screen's middle, she's within five times its width and 60° of square on.
spec fn is_legible(screen: Span, eye: Point) -> Bool {
  (from, to) = (screen.from, screen.to)
  front = Arrow { x: from.y - to.y, y: to.x - from.x }
  gap = Arrow { x: eye.x - (from.x + to.x) / 2, y: eye.y - (from.y + to.y) / 2 }

  gap.x * gap.x + gap.y * gap.y <= 5 * 5 * (front.x * front.x + front.y * front.y)
    and Angle.deg_60.covers(front, gap)
}

// While she signs, each interpreter has a clear, well-lit view of all of her.
pub spec fn lets_her_be_seen(scene: Scene, seating: Seating) -> Bool {
  her = seating.viewer

  not scene.meeting.needs.signs or every chair in seating.interpreters {
    is_well_lit(scene, chair.at, her)
      and (every pillar in scene.room.pillars { is_seen_past(pillar, chair.at, her) })
      and every sitter in faces(seating) + seating.listeners {
        sitter == chair or is_seen_past(Disc { center: sitter.at, radius: 20 }, chair.at, her)
      }
  }
}

// As with an interpreter, the view of her face has 8 cm to spare, and the rest of her has none.
spec fn is_seen_past(obstacle: Disc, eye: Point, her: Chair) -> Bool {
  is_clear(eye, Span { from: her.at, to: her.at }, obstacle.center, obstacle.radius + 8)
    and is_all_clear(eye, Disc { center: her.at, radius: 20 }, obstacle)
}
