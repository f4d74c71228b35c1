// Looks for a seating in which she can see everything, or for the easiest. It backtracks through
// every possibility, so if it finds none, there is none.
import ./burden { Burden, burden, burden_of_fan, effort, effort_of, farthest_face, has_long_turn }
import ./geometry { Point }
import ./measures { distance }
import ./meeting { most_people }
import ./room { Chair }
import ./seating { Seating }
import ./sight { Scene, Team }
import ./suggestion {
  both_fit, faces, keeps_every_rule, nothing_is_troubled, screens, the_angle_fits,
}
import ./survey {
  Spot, glance, is_in_the_way, is_surveyed_from, is_true_to, knows_who_crowds, would_crowd,
  spots_around,
}

part proofs/search

// Some seating with her in this chair keeps every rule.
pub spec fn works_from(scene: Scene, viewer: Chair) -> Bool {
  any seating: Seating {
    seating.viewer == viewer and keeps_every_rule(scene, seating)
  }
}

// Some seating with her in this chair keeps every rule, and has no long turn.
pub spec fn avoids_long_turn_from(scene: Scene, viewer: Chair) -> Bool {
  any seating: Seating {
    seating.viewer == viewer
      and keeps_every_rule(scene, seating)
      and not has_long_turn(scene, seating)
  }
}

// No seating with her in this chair keeps every rule, and is easier than this one. One with a long
// turn counts only if this has one too.
pub spec fn is_easiest_from(scene: Scene, viewer: Chair, seating: Seating) -> Bool {
  every other: Seating {
    if other.viewer == viewer
        and keeps_every_rule(scene, other)
        and (has_long_turn(scene, seating) or not has_long_turn(scene, other)) {
      not (effort(scene, other) < effort(scene, seating))
    }
  }
}

// The seating to offer, with her in one of these chairs. It's the easiest, and has a long turn only
// if they all do.
pub fn best_seating(scene: Scene, viewers: [Chair]) -> Seating? {
  claim if result is some(found) { viewers.has(found.viewer) }
  claim if result is some(found) and has_long_turn(scene, found) {
    every viewer in viewers { not avoids_long_turn_from(scene, viewer) }
  }

  claim if result is some(found) {
    every viewer in viewers { is_easiest_from(scene, viewer, found) }
  }

  claim if result is none {
    every viewer in viewers { not works_from(scene, viewer) }
  }

  var best: Rated? = none
  for i, viewer in viewers {
    invariant if best is some(it) { is_rated_truly(scene, it) and viewers.has(it.seating.viewer) }
    invariant every goal: Seating {
      if viewers[..i].has(goal.viewer) and keeps_every_rule(scene, goal) {
        not beats(scene, goal, best)
      }
    }

    best = improve_from(scene, viewer, best)
  }

  found = try best
  prove every viewer in viewers {
    is_easiest_from(scene, viewer, found.seating)
      and (not has_long_turn(scene, found.seating) or not avoids_long_turn_from(scene, viewer))
  } by {
    it_is_unbeaten(scene, viewer, found)
  }

  found.seating
}

// The first seating that works. The interpreters sit as near the screen as they can.
pub fn seating_from(scene: Scene, viewer: Chair) -> Seating? {
  claim if result is some(found) { found.viewer == viewer }
  claim if result is none { not works_from(scene, viewer) }

  usable = try usable_spots(scene, viewer)
  choices = placements(scene, viewer, usable)
  for i, placement in choices {
    invariant every goal: Seating {
      every tried in choices[..i] {
        not (keeps_every_rule(scene, goal) and can_start(goal, viewer, tried, usable))
      }
    }

    if opening(viewer, placement, usable).completed(scene) is some(found) { return found }
  }

  none
}

// Where someone can sit without hiding a screen. It's none if the screens rule out her own chair.
fn usable_spots(scene: Scene, viewer: Chair) -> List<Spot>? {
  claim if result is some(usable) {
    is_whole(scene, viewer, usable)
  } else {
    not works_from(scene, viewer)
  }

  proof her_chair_suits(scene, viewer)
  if scene.screens_in_use().any(it => scene.screen_trouble(viewer, it) is not none) { return none }
  if not scene.fits_angle(viewer.at, []) { return none }
  spots = spots_around(scene, viewer)
  usable = spots.filter(spot => not spot.hides_screen)
  prove every goal: Seating {
    if goal.viewer == viewer and keeps_every_rule(scene, goal) { has_places(goal, usable) }
  } by {
    the_survey_has_the_goal(scene, goal, spots, usable)
  }

  usable
}

// A placement has a spot for each interpreter. These are all of them, starting nearest the screen.
fn placements(scene: Scene, viewer: Chair, usable: [Spot]) -> List<List<Spot>> {
  proved require is_whole(scene, viewer, usable)
  claim every goal: Seating {
    if goal.viewer == viewer and keeps_every_rule(scene, goal) {
      any placement in result { can_start(goal, viewer, placement, usable) }
    }
  }

  choices =
    usable.filter(it => it.suits_interpreter).sorted_by(it => glance(scene, viewer, it.chair))
  ways: List<List<Spot>> = match scene.meeting.interpreters() {
    0 => [[]]
    1 => choices.map(spot => [spot])
    else => pairs(scene, viewer, choices)
  }

  prove every goal: Seating {
    if goal.viewer == viewer and keeps_every_rule(scene, goal) {
      any placement in ways { can_start(goal, viewer, placement, usable) }
    }
  } by {
    some_placement_is_the_goals(scene, goal, usable, choices, ways)
  }

  ways
}

// Each pair comes in both orders, since it isn't proved that the measures round alike for both.
fn pairs(scene: Scene, viewer: Chair, choices: [Spot]) -> List<List<Spot>> {
  claim has_each_pair(scene, viewer, choices, choices, result)

  var ways = List<List<Spot>>()
  for i, first in choices {
    invariant has_each_pair(scene, viewer, choices[..i], choices, ways)

    ways += choices
      .filter(second => not first.crowds(second) and not second.crowds(first))
      .filter(second => scene.fits_both(viewer.at, first.chair, second.chair))
      .map(second => [first, second])
  }

  ways
}

// She and the interpreters are seated. Anyone may have a `free` spot, and the `candidates` are
// those that suit a speaker.
data Opening { viewer: Chair, interpreters: Team, candidates: List<Spot>, free: List<Spot> }

fn opening(viewer: Chair, placement: [Spot], usable: [Spot]) -> Opening {
  require placement.size <= 2
  claim result.viewer == viewer
  claim every goal: Seating {
    if can_start(goal, viewer, placement, usable) { can_complete(goal, result) }
  }

  free = usable.filter(spot => not placement.any(it => spot.crowds(it)))
  var candidates =
    free.filter(spot => spot.suits_speaker and not placement.any(it => it.hides(spot)))

  // The first seating that works is kept, so the easiest chairs to watch are tried first.
  candidates.sort_by(spot => spot.rank)
  Opening { viewer, interpreters: placement.map(spot => spot.chair), candidates, free }
}

fn Opening.completed(self, scene: Scene) -> Seating? {
  claim if result is some(found) { is_drawn_from(found, self) }
  claim if result is none {
    every goal: Seating {
      not (keeps_every_rule(scene, goal) and can_complete(goal, self))
    }
  }

  meeting = scene.meeting
  (speakers, listeners) = try choose(@candidates, @free, meeting.speakers, meeting.listeners())
  Seating { viewer: @viewer, interpreters: @interpreters, speakers, listeners }
}

data Rated { seating: Seating, burden: Burden }

// The best of a rival and the seatings with her in this chair.
fn improve_from(scene: Scene, viewer: Chair, take rival: Rated?) -> Rated? {
  claim is_no_worse(scene, viewer, result, old rival)
  claim every goal: Seating {
    if goal.viewer == viewer and keeps_every_rule(scene, goal) { not beats(scene, goal, result) }
  }

  usable = usable_spots(scene, viewer) else return rival
  choices = placements(scene, viewer, usable)
  var best = rival
  for i, placement in choices {
    invariant every goal: Seating {
      every tried in choices[..i] {
        if keeps_every_rule(scene, goal) and can_start(goal, viewer, tried, usable) {
          not beats(scene, goal, best)
        }
      }
    }

    best = improve(scene, opening(viewer, placement, usable), best)
  }

  best
}

// The best of a rival and the seatings that complete an opening. Those all have the same fan, so
// each one that's found just rules out the faces that are too far off to beat it.
fn improve(scene: Scene, take start: Opening, take rival: Rated?) -> Rated? {
  claim is_no_worse(scene, old start.viewer, result, old rival)
  claim every goal: Seating {
    if keeps_every_rule(scene, goal) and can_complete(goal, old start) {
      not beats(scene, goal, result)
    }
  }

  var best = rival, left = start
  eye = left.viewer.at
  base = burden_of_fan(left.viewer, scene.fan(eye, left.interpreters))

  loop {
    invariant every goal: Seating {
      if keeps_every_rule(scene, goal)
          and can_complete(goal, old start)
          and beats(scene, goal, best) {
        can_complete(goal, left)
      }
    }

    if best is some(it) {
      prove every goal: Seating {
        if keeps_every_rule(scene, goal) and can_complete(goal, left) and beats(scene, goal, best) {
          every chair in left.interpreters { is_near_enough(eye, chair, base, it.burden) }
        }
      } by {
        each_face_is_near_enough(scene, goal, base, it.burden)
      }

      if not left.interpreters.all(chair => is_near_enough(eye, chair, base, it.burden)) {
        return best
      }

      near = left.candidates.filter(spot => is_near_enough(eye, spot.chair, base, it.burden))
      prove every goal: Seating {
        if keeps_every_rule(scene, goal) and can_complete(goal, left) and beats(scene, goal, best) {
          can_complete(goal, Opening { ..left, candidates: near })
        }
      } by {
        each_face_is_near_enough(scene, goal, base, it.burden)
      }

      left.candidates = near
    }

    found = left.completed(scene) else return best
    prove beats(scene, found, best) by {
      if best is some(it) { near_faces_will_do(scene, found, base, it.burden) }
    }

    best = Rated { burden: burden(scene, found), seating: found }
  }
}

// Whether a seating could ask less of her than `bar`, with a face in this chair. `base` is the
// burden of its fan.
fn is_near_enough(eye: Point, chair: Chair, base: Burden, bar: Burden) -> Bool {
  base.with_face_at(distance(eye, chair.at)).is_less_than(bar)
}

// Picks the speakers' chairs from `candidates`, so as to leave enough of `free` for the listeners.
fn choose(
  candidates: [Spot],
  free: [Spot],
  speakers: Int,
  listeners: Int,
) -> (List<Chair>, List<Chair>)? {
  claim if result is some((chosen, _)) {
    chosen.size == speakers and every chair in chosen { offers(candidates, chair) }
  }

  claim if result is none {
    every goal: Seating { not can_reach(goal, candidates, free, speakers, listeners) }
  }

  if free.size < speakers + listeners { return none }
  if speakers == 0 { return ([], free[..listeners].map(spot => spot.chair)) }

  for i, spot in candidates {
    invariant every goal: Seating {
      if can_reach(goal, candidates, free, speakers, listeners) {
        can_reach(goal, candidates[i..], free, speakers, listeners)
      }
    }

    if candidates.size - i < speakers { break }
    rest = still_visible(candidates[i + 1..], spot)
    left = still_free(free, spot)
    prove every goal: Seating {
      if can_reach(goal, candidates[i..], free, speakers, listeners) {
        can_reach(goal, rest, left, speakers - 1, listeners)
          or can_reach(goal, candidates[i + 1..], free, speakers, listeners)
      }
    } by {
      take_or_skip(goal, candidates[i..], free, speakers, listeners, rest, left)
    }

    if choose(rest, left, speakers - 1, listeners) is some((chosen, listening)) {
      return ([spot.chair] + chosen, listening)
    }
  }

  none
}

// Where anyone can still sit, once there's a face that she needs in `taken`.
fn still_free(spots: [Spot], taken: Spot) -> List<Spot> {
  claim is_still_free(result, spots, taken)

  spots.filter(spot => spot.index != taken.index and not spot.hides(taken))
}

// Where a speaker can still sit. They mustn't be hidden, either.
fn still_visible(spots: [Spot], taken: Spot) -> List<Spot> {
  claim is_still_visible(result, spots, taken)

  still_free(spots, taken).filter(spot => not taken.hides(spot))
}
