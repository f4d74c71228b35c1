// The checks in sight.stet and seating.stet ask for just what the rules do.
part of suggestion

pub proof fn the_screens_are_listed(scene: Scene) { claim scene.screens_in_use() == screens(scene) }

// First, whatever passes the checks keeps the rules.

proof fn the_angle_is_checked(scene: Scene, seating: Seating) {
  require seating.fits_angle(scene)
  claim is_within_her_angle(scene, seating)

  the_screens_are_listed(scene)
  spec fan = seating.fan(scene)
  prove every chair in seating.interpreters { fan.outlines.has(sight.corners_around(chair.at)) }
  prove every screen in screens(scene) {
    any outline in fan.outlines { outline.has(screen.from) and outline.has(screen.to) }
  }

  prove every point: Point {
    if is_focal(scene, seating, point) { fan.points().has(point) }
  }
}

spec fn is_unspoiled(scene: Scene, seating: Seating, subject: Subject) -> Bool {
  seating.trouble_with(scene, subject) returns _ and seating.trouble_with(scene, subject) is none
}

proof fn each_subject_is_checked(scene: Scene, seating: Seating) {
  require seating.subjects(scene) returns _
  require every subject in seating.subjects(scene) { is_unspoiled(scene, seating, subject) }

  claim has_clear_sightlines(scene, seating)
  claim shows_all_of_each_interpreter(scene, seating)
  claim has_readable_faces(scene, seating)
  claim is_usable(scene, seating)

  prove every chair in seating.speakers { is_unspoiled(scene, seating, :speaker(chair)) }

  prove every chair in seating.interpreters { is_unspoiled(scene, seating, :interpreter(chair)) }

  prove if scene.meeting.has_presentation { is_unspoiled(scene, seating, :screen(:presentation)) }

  prove if scene.meeting.needs.has_captions { is_unspoiled(scene, seating, :screen(:captions)) }
  prove every chair in faces(seating) { scene.glare_behind(seating.viewer.at, chair) is none }
}

// Second, whatever keeps the rules passes the checks.

pub proof fn nothing_is_troubled(scene: Scene, seating: Seating) {
  require keeps_every_rule(scene, seating)
  claim every chair in seating.speakers { scene.speaker_trouble(seating.viewer, chair) is none }
  claim every chair in seating.interpreters {
    scene.interpreter_trouble(seating.viewer, chair) is none
  }

  claim every chair in seating.interpreters { scene.hindrance(seating.viewer, chair) is none }

  claim every screen in screens(scene) { scene.screen_trouble(seating.viewer, screen) is none }

  prove every chair in faces(seating) { scene.glare_behind(seating.viewer.at, chair) is none }
  prove every chair in faces(seating) { not scene.is_in_shadow(chair) }
}

pub proof fn the_angle_fits(scene: Scene, seating: Seating) {
  require is_within_her_angle(scene, seating)
  claim scene.fits_angle(seating.viewer.at, seating.interpreters)
  claim scene.fits_angle(seating.viewer.at, [])
  claim every chair in seating.interpreters { scene.fits_angle(seating.viewer.at, [chair]) }

  some_of_them_fit(scene, seating, seating.interpreters)
}

proof fn some_of_them_fit(scene: Scene, seating: Seating, chairs: Team) {
  require is_within_her_angle(scene, seating)
  require every chair in chairs { seating.interpreters.has(chair) }
  claim scene.fits_angle(seating.viewer.at, chairs)

  prove every point in scene.fan(seating.viewer.at, chairs).points() {
    is_focal(scene, seating, point)
  }
}

pub proof fn both_fit(scene: Scene, seating: Seating, first: Chair, second: Chair) {
  require is_within_her_angle(scene, seating),
    seating.interpreters.has(first),
    seating.interpreters.has(second)
  claim scene.fits_both(seating.viewer.at, first, second)

  prove every point in sight.corners_around(first.at) { is_focal(scene, seating, point) }
  prove every point in sight.corners_around(second.at) { is_focal(scene, seating, point) }
}

proof fn no_subject_is_spoiled(scene: Scene, seating: Seating, subject: Subject) {
  require keeps_every_rule(scene, seating), seating.subjects(scene).has(subject)
  claim seating.trouble_with(scene, subject) is none

  nothing_is_troubled(scene, seating)
  prove is_in_plain_view(scene, seating, subject.span(scene), subject.chair()) by { cases subject }
  prove every other in seating.others() { (faces(seating) + seating.listeners).has(other) }
}

proof fn nothing_hinders(scene: Scene, seating: Seating, interpreter: Chair) {
  require keeps_every_rule(scene, seating), seating.interpreters.has(interpreter)
  claim seating.hindrance_to(scene, interpreter) is none

  nothing_is_troubled(scene, seating)
  prove every other in seating.others() { (faces(seating) + seating.listeners).has(other) }
}

proof fn the_checks_pass(scene: Scene, seating: Seating) {
  claim if keeps_every_rule(scene, seating) {
    seating.seats_everyone(scene)
      and seating.fits_angle(scene)
      and (every chair in seating.interpreters { seating.hindrance_to(scene, chair) is none })
      and every subject in seating.subjects(scene) { seating.trouble_with(scene, subject) is none }
  }

  if not keeps_every_rule(scene, seating) { return }
  prove every chair in seating.interpreters { seating.hindrance_to(scene, chair) is none } by {
    nothing_hinders(scene, seating, chair)
  }

  the_angle_fits(scene, seating)
  prove every subject in seating.subjects(scene) {
    seating.trouble_with(scene, subject) is none
  } by {
    no_subject_is_spoiled(scene, seating, subject)
  }
}

// The finder relies on these two consequences of the rules.

pub proof fn has_enough_chairs(scene: Scene, seating: Seating) {
  require keeps_every_rule(scene, seating)
  claim scene.room.chairs.size >= scene.meeting.chairs_needed()

  spec chairs = [seating.viewer] + seating.speakers + seating.listeners + seating.interpreters
  pigeonhole(chairs, chair => chair, scene.room.chairs)
}

pub proof fn only_sunny_blinds_matter(scene: Scene, other: Scene, seating: Seating) {
  require keeps_every_rule(scene, seating), other.room == scene.room, other.meeting == scene.meeting
  require every window in scene.room.windows {
    if window.is_sunny(scene.meeting.period) and scene.is_shaded(window) { other.is_shaded(window) }
  }

  claim keeps_every_rule(other, seating)

  prove is_within_her_angle(other, seating)
}
