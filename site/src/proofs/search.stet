// The search overlooks nothing. The proof takes any seating that keeps the rules, and calls it the
// goal. At each step, the search either finds a seating, or still has enough of the goal's chairs
// left to try.
part of search

// Nobody shares a chair, or hides a face that she needs.
spec fn is_open(goal: Seating) -> Bool {
  opaque

  sitters = goal.speakers + goal.listeners
  sitters.all_distinct(chair => chair)
    and goal.speakers.all_distinct(chair => chair)
    and (every chair in goal.interpreters { not sitters.has(chair) })
    and every watched in faces(goal) {
      every other in faces(goal) + goal.listeners {
        not is_in_the_way(goal.viewer.at, other, watched)
      }
    }
}

spec fn offers(spots: [Spot], chair: Chair) -> Bool {
  any spot in spots { spot.chair == chair }
}

spec fn count_offered(spots: [Spot], chairs: [Chair]) -> Int {
  chairs.count(chair => offers(spots, chair))
}

spec fn is_among(part: [Spot], whole: [Spot]) -> Bool {
  every spot in part { whole.has(spot) }
}

// What `choose` has been given has enough of the goal's chairs.
spec fn can_reach(
  goal: Seating,
  candidates: [Spot],
  free: [Spot],
  speakers: Int,
  listeners: Int,
) -> Bool {
  opaque

  is_open(goal)
    and is_surveyed_from(goal.viewer.at, free)
    and is_among(candidates, free)
    and speakers >= 0
    and count_offered(candidates, goal.speakers) >= speakers
    and count_offered(free, goal.speakers + goal.listeners) >= speakers + listeners
}

// The spots include all of the goal's chairs, and suit whoever the goal has in them.
spec fn has_places(goal: Seating, usable: [Spot]) -> Bool {
  opaque

  (every chair in goal.listeners { offers(usable, chair) })
    and (every chair in goal.speakers {
      any spot in usable { spot.chair == chair and spot.suits_speaker }
    })
    and every chair in goal.interpreters {
      any spot in usable { spot.chair == chair and spot.suits_interpreter }
    }
}

// The spots are rightly surveyed, and have places for every goal from this chair.
spec fn is_whole(scene: Scene, viewer: Chair, usable: [Spot]) -> Bool {
  opaque

  is_surveyed_from(viewer.at, usable)
    and knows_who_crowds(scene, viewer, usable)
    and every goal: Seating {
      if goal.viewer == viewer and keeps_every_rule(scene, goal) { has_places(goal, usable) }
    }
}

// What `opening` has been given has the goal's interpreters, who rule out none of its other chairs.
spec fn can_start(goal: Seating, viewer: Chair, placement: [Spot], usable: [Spot]) -> Bool {
  opaque

  goal.viewer == viewer
    and goal.interpreters == placement.map(spot => spot.chair)
    and is_open(goal)
    and is_surveyed_from(viewer.at, usable)
    and has_places(goal, usable)
    and every spot in usable {
      every taken in placement {
        (if (goal.speakers + goal.listeners).has(spot.chair) {
          taken.crowded_by.get(spot.index) == false
        }) and if goal.speakers.has(spot.chair) { spot.hidden_by.get(taken.index) == false }
      }
    }
}

// The opening still has all of the goal's chairs.
spec fn can_complete(goal: Seating, start: Opening) -> Bool {
  opaque

  goal.viewer == start.viewer
    and goal.interpreters == start.interpreters
    and is_open(goal)
    and is_surveyed_from(goal.viewer.at, start.free)
    and is_among(start.candidates, start.free)
    and (every chair in goal.speakers { offers(start.candidates, chair) })
    and every chair in goal.speakers + goal.listeners { offers(start.free, chair) }
}

spec fn is_drawn_from(found: Seating, start: Opening) -> Bool {
  found.viewer == start.viewer
    and found.interpreters == start.interpreters
    and 0 < found.speakers.size < most_people
    and every chair in found.speakers { offers(start.candidates, chair) }
}

spec fn has_each_pair(
  scene: Scene,
  viewer: Chair,
  firsts: [Spot],
  choices: [Spot],
  ways: [List<Spot>],
) -> Bool {
  every first in firsts {
    every second in choices {
      if second.crowded_by.get(first.index) == false
          and first.crowded_by.get(second.index) == false
          and scene.fits_both(viewer.at, first.chair, second.chair) {
        ways.has([first, second])
      }
    }
  }
}

spec fn beats(scene: Scene, goal: Seating, best: Rated?) -> Bool {
  if best is some(it) { burden(scene, goal).is_less_than(it.burden) } else { true }
}

spec fn is_rated_truly(scene: Scene, rated: Rated) -> Bool {
  rated.seating.speakers.size < most_people
    and identical(rated.burden, burden(scene, rated.seating))
}

// It's the rival, or else it's a seating from this chair that's better.
spec fn is_no_worse(scene: Scene, viewer: Chair, best: Rated?, rival: Rated?) -> Bool {
  identical(best, rival)
    or (best is some(it)
      and it.seating.viewer == viewer
      and is_rated_truly(scene, it)
      and beats(scene, it.seating, rival))
}

// These two say what `still_free` and `still_visible` leave.

spec fn is_still_free(left: [Spot], spots: [Spot], taken: Spot) -> Bool {
  is_among(left, spots) and every spot in spots {
    if spot.index != taken.index and taken.hidden_by.get(spot.index) != true { left.has(spot) }
  }
}

spec fn is_still_visible(left: [Spot], spots: [Spot], taken: Spot) -> Bool {
  is_among(left, spots) and every spot in spots {
    left.has(spot)
      == (spot.index != taken.index
        and taken.hidden_by.get(spot.index) != true
        and spot.hidden_by.get(taken.index) != true)
  }
}

proof fn there_are_enough(
  goal: Seating,
  candidates: [Spot],
  free: [Spot],
  speakers: Int,
  listeners: Int,
) {
  about can_reach(goal, candidates, free, speakers, listeners)

  require can_reach(goal, candidates, free, speakers, listeners)

  claim 0 <= speakers <= candidates.size and free.size >= speakers + listeners

  no_more_than_the_spots(candidates, goal.speakers)
  no_more_than_the_spots(free, goal.speakers + goal.listeners)
}

proof fn no_more_than_the_spots(spots: [Spot], chairs: [Chair]) {
  require chairs.all_distinct(chair => chair)
  claim count_offered(spots, chairs) <= spots.size

  pigeonhole(
    chairs.filter(chair => offers(spots, chair)),
    chair => chair,
    spots.map(spot => spot.chair),
  )
}

proof fn just_one_is_lost(spots: [Spot], left: [Spot], chairs: [Chair], lost: Chair) {
  require chairs.all_distinct(chair => chair)
  require every chair in chairs {
    if chair != lost and offers(spots, chair) { offers(left, chair) }
  }

  claim count_offered(left, chairs)
    >= count_offered(spots, chairs) - if chairs.has(lost) { 1 } else { 0 }

  if chairs.size > 0 {
    just_one_is_lost(spots, left, chairs[..chairs.size - 1], lost)
  }
}

// Taking one of the goal's faces rules out none of its other chairs.
proof fn the_rest_stay(goal: Seating, surveyed: [Spot], taken: Spot) {
  require is_open(goal), is_surveyed_from(goal.viewer.at, surveyed)
  require surveyed.has(taken), faces(goal).has(taken.chair)
  claim every spot in surveyed {
    if spot.chair != taken.chair and (goal.speakers + goal.listeners).has(spot.chair) {
      spot.index != taken.index and taken.hidden_by.get(spot.index) != true
    }
  }

  claim every spot in surveyed {
    if goal.speakers.has(spot.chair) { spot.hidden_by.get(taken.index) != true }
  }
}

// The first candidate is one of the goal's speakers, and can be taken, or isn't, and can be
// skipped.
proof fn take_or_skip(
  goal: Seating,
  candidates: [Spot],
  free: [Spot],
  speakers: Int,
  listeners: Int,
  rest: [Spot],
  left: [Spot],
) {
  require can_reach(goal, candidates, free, speakers, listeners), speakers > 0, candidates.size > 0
  require is_still_visible(rest, candidates[1..], candidates[0]),
    is_still_free(left, free, candidates[0])
  claim can_reach(goal, rest, left, speakers - 1, listeners)
    or can_reach(goal, candidates[1..], free, speakers, listeners)

  spec first = candidates[0]
  if not goal.speakers.has(first.chair) { return }

  // None of the goal's other chairs is ruled out, so each count falls by just one.
  the_rest_stay(goal, free, first)
  just_one_is_lost(candidates, rest, goal.speakers, first.chair)
  just_one_is_lost(free, left, goal.speakers + goal.listeners, first.chair)
  prove is_surveyed_from(goal.viewer.at, left)
  prove is_among(rest, left)
}

proof fn the_survey_has_the_goal(scene: Scene, goal: Seating, spots: [Spot], usable: [Spot]) {
  require keeps_every_rule(scene, goal)
  require every chair in scene.room.chairs { chair == goal.viewer or offers(spots, chair) }
  require every spot in spots { is_true_to(scene, goal.viewer, spot) }
  require usable == spots.filter(spot => not spot.hides_screen)
  claim has_places(goal, usable)

  nothing_is_troubled(scene, goal)
  the_angle_fits(scene, goal)
  the_goal_is_open(scene, goal)
  prove every spot in spots {
    if (faces(goal) + goal.listeners).has(spot.chair) { not spot.hides_screen }
  }

  prove every chair in goal.speakers {
    any spot in usable { spot.chair == chair and spot.suits_speaker }
  }

  prove every chair in goal.interpreters {
    any spot in usable { spot.chair == chair and spot.suits_interpreter }
  }
}

proof fn nobody_crowds(scene: Scene, goal: Seating, other: Chair, interpreter: Chair) {
  require keeps_every_rule(scene, goal), goal.interpreters.has(interpreter)
  require (faces(goal) + goal.listeners).has(other), other != interpreter
  claim not would_crowd(scene, goal.viewer, other, interpreter)
}

proof fn the_placement_can_start(scene: Scene, goal: Seating, placement: [Spot], usable: [Spot]) {
  require keeps_every_rule(scene, goal), is_whole(scene, goal.viewer, usable)
  require goal.interpreters == placement.map(spot => spot.chair)
  require every taken in placement { usable.has(taken) and taken.suits_interpreter }
  claim can_start(goal, goal.viewer, placement, usable)

  the_goal_is_open(scene, goal)
  prove every spot in usable {
    every taken in placement {
      if (goal.speakers + goal.listeners).has(spot.chair) {
        taken.crowded_by.get(spot.index) == false
      }
    }
  } by {
    nobody_crowds(scene, goal, spot.chair, taken.chair)
  }
}

// The spot of one of the goal's interpreters.
spec fn spot_of(choices: [Spot], chair: Chair) -> Spot? {
  choices.first_where(it => it.chair == chair)
}

proof fn some_placement_is_the_goals(
  scene: Scene,
  goal: Seating,
  usable: [Spot],
  choices: [Spot],
  ways: [List<Spot>],
) {
  require keeps_every_rule(scene, goal), is_whole(scene, goal.viewer, usable)
  require every spot in usable {
    if spot.suits_interpreter { choices.has(spot) }
  }

  require every spot in choices { usable.has(spot) and spot.suits_interpreter }
  require match scene.meeting.interpreters() {
    0 => ways.has([])
    1 => every spot in choices { ways.has([spot]) }
    else => has_each_pair(scene, goal.viewer, choices, choices, ways)
  }

  claim any placement in ways { can_start(goal, goal.viewer, placement, usable) }

  prove has_places(goal, usable)
  prove goal.interpreters.size == scene.meeting.interpreters()

  if goal.interpreters.size == 0 {
    // With no interpreter, the one placement is empty.
    the_placement_can_start(scene, goal, [], usable)
    return
  }

  first = spot_of(choices, goal.interpreters[0]) else return
  if goal.interpreters.size == 1 {
    // Each spot that suits an interpreter is a placement by itself.
    the_placement_can_start(scene, goal, [first], usable)
    return
  }

  second = spot_of(choices, goal.interpreters[1]) else return
  nobody_crowds(scene, goal, first.chair, second.chair)
  nobody_crowds(scene, goal, second.chair, first.chair)
  both_fit(scene, goal, first.chair, second.chair)
  the_placement_can_start(scene, goal, [first, second], usable)
}

proof fn the_goal_is_open(scene: Scene, goal: Seating) {
  require keeps_every_rule(scene, goal)
  claim is_open(goal) and goal.interpreters.all_distinct(chair => chair)
  claim every chair in faces(goal) + goal.listeners {
    chair != goal.viewer and scene.room.chairs.has(chair)
  }
}

// The screens alone never rule out a chair that works.
proof fn her_chair_suits(scene: Scene, viewer: Chair) {
  claim if works_from(scene, viewer) {
    scene.fits_angle(viewer.at, [])
      and every screen in screens(scene) { scene.screen_trouble(viewer, screen) is none }
  }

  prove every goal: Seating {
    if goal.viewer == viewer and keeps_every_rule(scene, goal) {
      scene.fits_angle(viewer.at, [])
        and every screen in screens(scene) { scene.screen_trouble(viewer, screen) is none }
    }
  } by {
    the_angle_fits(scene, goal)
  }
}

spec fn is_base_of(scene: Scene, seating: Seating, base: Burden) -> Bool {
  identical(base, burden_of_fan(seating.viewer, seating.fan(scene)))
}

// A seating is less of a burden than some bar just if each of its faces is near enough.

proof fn each_face_is_near_enough(scene: Scene, goal: Seating, base: Burden, bar: Burden) {
  require keeps_every_rule(scene, goal),
    is_base_of(scene, goal, base),
    burden(scene, goal).is_less_than(bar)
  claim every chair in faces(goal) { is_near_enough(goal.viewer.at, chair, base, bar) }

  if base.has_long_turn != bar.has_long_turn { return }
  spec farthest = farthest_face(goal)
  prove effort_of(farthest, base.effort) < bar.effort

  // It isn't NaN, so no face's distance is.
  prove farthest == farthest
  prove every chair in faces(goal) {
    effort_of(distance(goal.viewer.at, chair.at), base.effort) < bar.effort
  } by {
    nearer_is_no_harder(distance(goal.viewer.at, chair.at), farthest, base.effort, bar.effort)
  }
}

proof fn near_faces_will_do(scene: Scene, found: Seating, base: Burden, bar: Burden) {
  require is_base_of(scene, found, base), 0 < found.speakers.size < most_people
  require every chair in faces(found) { is_near_enough(found.viewer.at, chair, base, bar) }
  claim burden(scene, found).is_less_than(bar)
}

proof fn nearer_is_no_harder(near: F64, far: F64, degrees: F64, bar: F64) {
  require near <= far, effort_of(far, degrees) < bar
  claim effort_of(near, degrees) < bar
}

// What it means that no goal from a chair beats a seating.
proof fn it_is_unbeaten(scene: Scene, viewer: Chair, best: Rated) {
  require is_rated_truly(scene, best)
  require every goal: Seating {
    if goal.viewer == viewer and keeps_every_rule(scene, goal) { not beats(scene, goal, best) }
  }

  claim if has_long_turn(scene, best.seating) { not avoids_long_turn_from(scene, viewer) }
  claim is_easiest_from(scene, viewer, best.seating)
}
