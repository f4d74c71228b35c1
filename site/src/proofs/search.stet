// The search overlooks nothing. The proof takes any seating that keeps the rules, and calls it the
// goal. At each step, the search either finds a seating, or still has enough of the goal's chairs
// left to try.
part of search

// Nobody shares a chair, or hides a face that she needs.
spec fn is_open(goal: Seating) -> Bool {
  opaque

  sitters = goal.speakers + goal.listeners
  sitters.all_distinct(chair => chair)
    and goal.speakers.all_distinct(chair => chair)
    and (every chair in goal.interpreters { not sitters.has(chair) })
    and every watched in faces(goal) {
      every other in faces(goal) + goal.listeners {
        not is_in_the_way(goal.viewer.at, other, watched)
      }
    }
}

spec fn offers(spots: [Spot], chair: Chair) -> Bool {
  any spot in spots { spot.chair == chair }
}

spec fn count_offered(spots: [Spot], chairs: [Chair]) -> Int {
  chairs.count(chair => offers(spots, chair))
}

spec fn is_among(part: [Spot], whole: [Spot]) -> Bool {
  every spot in part { whole.has(spot) }
}

// What `choose` has been given has enough of the goal's chairs.
spec fn can_reach(
  goal: Seating,
  candidates: [Spot],
  free: [Spot],
  speakers: Int,
  listeners: Int,
) -> Bool {
  opaque

  is_open(goal)
    and is_surveyed_from(goal.viewer.at, free)
    and is_among(candidates, free)
    and speakers >= 0
    and count_offered(candidates, goal.speakers) >= speakers
    and count_offered(free, goal.speakers + goal.listeners) >= speakers + listeners
}

// These two say what `still_free` and `still_visible` leave.

spec fn is_still_free(left: [Spot], spots: [Spot], taken: Spot) -> Bool {
  is_among(left, spots) and every spot in spots {
    if spot.index != taken.index and taken.hidden_by.get(spot.index) != true { left.has(spot) }
  }
}

spec fn is_still_visible(left: [Spot], spots: [Spot], taken: Spot) -> Bool {
  is_among(left, spots) and every spot in spots {
    left.has(spot)
      == (spot.index != taken.index
        and taken.hidden_by.get(spot.index) != true
        and spot.hidden_by.get(taken.index) != true)
  }
}

proof fn there_are_enough(
  goal: Seating,
  candidates: [Spot],
  free: [Spot],
  speakers: Int,
  listeners: Int,
) {
  about can_reach(goal, candidates, free, speakers, listeners)

  require can_reach(goal, candidates, free, speakers, listeners)

  claim 0 <= speakers <= candidates.size and free.size >= speakers + listeners

  no_more_than_the_spots(candidates, goal.speakers)
  no_more_than_the_spots(free, goal.speakers + goal.listeners)
}

proof fn no_more_than_the_spots(spots: [Spot], chairs: [Chair]) {
  require chairs.all_distinct(chair => chair)
  claim count_offered(spots, chairs) <= spots.size

  pigeonhole(
    chairs.filter(chair => offers(spots, chair)),
    chair => chair,
    spots.map(spot => spot.chair),
  )
}

proof fn just_one_is_lost(spots: [Spot], left: [Spot], chairs: [Chair], lost: Chair) {
  require chairs.all_distinct(chair => chair)
  require every chair in chairs {
    if chair != lost and offers(spots, chair) { offers(left, chair) }
  }

  claim count_offered(left, chairs)
    >= count_offered(spots, chairs) - if chairs.has(lost) { 1 } else { 0 }

  if chairs.size > 0 {
    just_one_is_lost(spots, left, chairs[..chairs.size - 1], lost)
  }
}

// Taking one of the goal's faces rules out none of its other chairs.
proof fn the_rest_stay(goal: Seating, surveyed: [Spot], taken: Spot) {
  require is_open(goal), is_surveyed_from(goal.viewer.at, surveyed)
  require surveyed.has(taken), faces(goal).has(taken.chair)
  claim every spot in surveyed {
    if spot.chair != taken.chair and (goal.speakers + goal.listeners).has(spot.chair) {
      spot.index != taken.index and taken.hidden_by.get(spot.index) != true
    }
  }

  claim every spot in surveyed {
    if goal.speakers.has(spot.chair) { spot.hidden_by.get(taken.index) != true }
  }
}

// The first candidate is one of the goal's speakers, and can be taken, or isn't, and can be
// skipped.
proof fn take_or_skip(
  goal: Seating,
  candidates: [Spot],
  free: [Spot],
  speakers: Int,
  listeners: Int,
  rest: [Spot],
  left: [Spot],
) {
  require can_reach(goal, candidates, free, speakers, listeners), speakers > 0, candidates.size > 0
  require is_still_visible(rest, candidates[1..], candidates[0]),
    is_still_free(left, free, candidates[0])
  claim can_reach(goal, rest, left, speakers - 1, listeners)
    or can_reach(goal, candidates[1..], free, speakers, listeners)

  spec first = candidates[0]
  if not goal.speakers.has(first.chair) { return }

  // None of the goal's other chairs is ruled out, so each count falls by just one.
  the_rest_stay(goal, free, first)
  just_one_is_lost(candidates, rest, goal.speakers, first.chair)
  just_one_is_lost(free, left, goal.speakers + goal.listeners, first.chair)
  prove is_surveyed_from(goal.viewer.at, left)
  prove is_among(rest, left)
}

proof fn order_is_ignored(
  goal: Seating,
  candidates: [Spot],
  sorted: [Spot],
  free: [Spot],
  speakers: Int,
  listeners: Int,
) {
  require can_reach(goal, candidates, free, speakers, listeners), is_permutation(sorted, candidates)
  claim can_reach(goal, sorted, free, speakers, listeners)

  count_same(goal.speakers, chair => offers(candidates, chair), chair => offers(sorted, chair))
}

proof fn the_goal_is_open(scene: Scene, goal: Seating) {
  require keeps_every_rule(scene, goal)
  claim is_open(goal)
  claim every chair in faces(goal) + goal.listeners {
    chair != goal.viewer and scene.room.chairs.has(chair)
  }
}

// The screens alone never rule out a chair that works.
proof fn her_chair_suits(scene: Scene, viewer: Chair) {
  claim if works_from(scene, viewer) {
    scene.fits_angle(viewer.at, [])
      and every screen in screens(scene) { scene.screen_trouble(viewer, screen) is none }
  }

  prove every goal: Seating {
    if goal.viewer == viewer and keeps_every_rule(scene, goal) {
      scene.fits_angle(viewer.at, [])
        and every screen in screens(scene) { scene.screen_trouble(viewer, screen) is none }
    }
  } by {
    the_angle_fits(scene, goal)
  }
}
