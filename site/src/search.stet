// Looks for a seating in which she can see everything. It backtracks through every possibility, so
// if it finds none, there is none.
import ./geometry { Point }
import ./measures { distance, has_long_turn, long_turn }
import ./meeting { Meeting }
import ./room { Chair }
import ./seating { Seating }
import ./sight { Scene, body, covers_a_hand }
import ./suggestion { faces, keeps_every_rule, nothing_is_troubled, screens, the_angle_fits }
import ./survey {
  Spot, glance, is_in_the_way, is_surveyed_from, is_true_to, screens_in_use, spots_around,
}

part proofs/search

// Some seating with her in this chair keeps every rule.
pub spec fn works_from(scene: Scene, viewer: Chair) -> Bool {
  any seating: Seating {
    seating.viewer == viewer and keeps_every_rule(scene, seating)
  }
}

// Some seating with her in this chair keeps every rule, and has no long turn.
pub spec fn spares_her_from(scene: Scene, viewer: Chair) -> Bool {
  any seating: Seating {
    seating.viewer == viewer
      and keeps_every_rule(scene, seating)
      and not has_long_turn(scene, seating)
  }
}

// The seating to offer from a chair, which has a long turn only if they all do.
pub fn best_seating_from(scene: Scene, viewer: Chair) -> Seating? {
  claim if result is some(found) { found.viewer == viewer }
  claim if result is some(found) and has_long_turn(scene, found) {
    not spares_her_from(scene, viewer)
  }

  claim if result is none { not works_from(scene, viewer) }

  found = try seating_from(scene, viewer)
  if not has_long_turn(scene, found) { return found }
  seating_from(scene, viewer, must_spare_her: true) else found
}

// The interpreters sit as near the screen as they can. With `must_spare_her`, a long turn won't do.
pub fn seating_from(scene: Scene, viewer: Chair, must_spare_her: Bool = false) -> Seating? {
  claim if result is some(found) { found.viewer == viewer }
  claim if result is some(found) and must_spare_her { not has_long_turn(scene, found) }
  claim if result is none {
    if must_spare_her { not spares_her_from(scene, viewer) } else { not works_from(scene, viewer) }
  }

  usable = try usable_spots(scene, viewer)
  for team in teams(scene, viewer, usable) {
    if must_spare_her and long_turn(scene, viewer, chairs_of(team)) is not none { continue }
    if seat_others(scene, viewer, team, usable) is some(found) { return found }
  }

  none
}

// Where someone can sit without hiding a screen. It's none if the screens rule out her own chair.
fn usable_spots(scene: Scene, viewer: Chair) -> List<Spot>? {
  proof her_chair_suits(scene, viewer)
  if screens_in_use(scene).any(it => scene.screen_trouble(viewer, it) is not none) { return none }
  if not scene.fits_angle(viewer.at, []) { return none }
  spots_around(scene, viewer).filter(spot => not spot.hides_screen)
}

// Each way to seat the interpreters, starting nearest the screen.
fn teams(scene: Scene, viewer: Chair, usable: [Spot]) -> List<List<Spot>> {
  if scene.meeting.interpreters() == 0 { return [[]] }
  choices =
    usable.filter(it => it.suits_interpreter).sorted_by(it => glance(scene, viewer, it.chair))
  if scene.meeting.interpreters() == 1 { return choices.map(spot => [spot]) }
  choices.flat_map(first => {
    choices
      .filter(second => not first.crowds(second) and not second.crowds(first))
      .filter(second => scene.fits_angle(viewer.at, [first.chair, second.chair]))
      .map(second => [first, second])
  })
}

fn chairs_of(spots: [Spot]) -> List<Chair> { spots.map(spot => spot.chair) }

fn seat_others(scene: Scene, viewer: Chair, team: [Spot], usable: [Spot]) -> Seating? {
  claim if result is some(found) {
    found.viewer == viewer and found.interpreters == chairs_of(team)
  }

  free = usable.filter(spot => not team.any(it => spot.crowds(it)))
  var candidates = free.filter(spot => spot.suits_speaker and not team.any(it => it.hides(spot)))

  // The first seating that works is kept, so the easiest chairs to watch are tried first.
  candidates.sort_by(
    spot => glance(scene, viewer, spot.chair) + distance(viewer.at, spot.chair.at) / 10.0
  )

  meeting = scene.meeting
  (speakers, listeners) = try choose(candidates, free, meeting.speakers, meeting.listeners())
  Seating { viewer, interpreters: chairs_of(team), speakers, listeners }
}

// Picks the speakers' chairs from `candidates`, so as to leave enough of `free` for the listeners.
fn choose(
  candidates: [Spot],
  free: [Spot],
  speakers: Int,
  listeners: Int,
) -> (List<Chair>, List<Chair>)? {
  claim if result is none {
    every goal: Seating { not can_reach(goal, candidates, free, speakers, listeners) }
  }

  if free.size < speakers + listeners { return none }
  if speakers == 0 { return ([], free[..listeners].map(spot => spot.chair)) }

  for i, spot in candidates {
    invariant every goal: Seating {
      if can_reach(goal, candidates, free, speakers, listeners) {
        can_reach(goal, candidates[i..], free, speakers, listeners)
      }
    }

    if candidates.size - i < speakers { break }
    rest = still_visible(candidates[i + 1..], spot)
    left = still_free(free, spot)
    prove every goal: Seating {
      if can_reach(goal, candidates[i..], free, speakers, listeners) {
        can_reach(goal, rest, left, speakers - 1, listeners)
          or can_reach(goal, candidates[i + 1..], free, speakers, listeners)
      }
    } by {
      take_or_skip(goal, candidates[i..], free, speakers, listeners, rest, left)
    }

    if choose(rest, left, speakers - 1, listeners) is some((chosen, listening)) {
      return ([spot.chair] + chosen, listening)
    }
  }

  none
}

// Where anyone can still sit, once there's a face that she needs in `taken`.
fn still_free(spots: [Spot], taken: Spot) -> List<Spot> {
  claim is_still_free(result, spots, taken)

  spots.filter(spot => spot.index != taken.index and not spot.hides(taken))
}

// Where a speaker can still sit. They mustn't be hidden, either.
fn still_visible(spots: [Spot], taken: Spot) -> List<Spot> {
  claim is_still_visible(result, spots, taken)

  still_free(spots, taken).filter(spot => not taken.hides(spot))
}
