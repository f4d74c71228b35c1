// Looks for a seating in which she can see everything. It backtracks through every possibility, so
// if it finds none, there is none.
import ./geometry { Point }
import ./measures {
  Burden, burden, distance, effort, effort_of, has_long_turn, long_turn, spread_from,
}
import ./meeting { Meeting }
import ./room { Chair }
import ./seating { Seating }
import ./sight { Scene, body, covers_a_hand }
import ./suggestion { faces, keeps_every_rule, nothing_is_troubled, screens, the_angle_fits }
import ./survey {
  Spot, glance, is_in_the_way, is_surveyed_from, is_true_to, screens_in_use, spots_around,
}

part proofs/search

// Some seating with her in this chair keeps every rule.
pub spec fn works_from(scene: Scene, viewer: Chair) -> Bool {
  any seating: Seating {
    seating.viewer == viewer and keeps_every_rule(scene, seating)
  }
}

// Some seating with her in this chair keeps every rule, and has no long turn.
pub spec fn spares_her_from(scene: Scene, viewer: Chair) -> Bool {
  any seating: Seating {
    seating.viewer == viewer
      and keeps_every_rule(scene, seating)
      and not has_long_turn(scene, seating)
  }
}

// No seating with her in this chair keeps every rule, and is easier than this one. One with a long
// turn counts only if this has one too.
pub spec fn is_easiest_from(scene: Scene, viewer: Chair, seating: Seating) -> Bool {
  every other: Seating {
    if other.viewer == viewer
        and keeps_every_rule(scene, other)
        and (has_long_turn(scene, seating) or not has_long_turn(scene, other)) {
      not (effort(scene, other) < effort(scene, seating))
    }
  }
}

// The seating to offer, with her in one of these chairs. It's the easiest, and has a long turn only
// if they all do.
pub fn best_seating(scene: Scene, viewers: [Chair]) -> Seating? {
  claim if result is some(found) { viewers.has(found.viewer) }
  claim if result is some(found) and has_long_turn(scene, found) {
    every viewer in viewers { not spares_her_from(scene, viewer) }
  }

  claim if result is some(found) {
    every viewer in viewers { is_easiest_from(scene, viewer, found) }
  }

  claim if result is none {
    every viewer in viewers { not works_from(scene, viewer) }
  }

  var best: Rated? = none
  for viewer in viewers {
    usable = usable_spots(scene, viewer) else continue
    for team in teams(scene, viewer, usable) {
      best = improve(scene, opening(viewer, team, usable), best)
    }
  }

  best?.seating
}

// The first seating that works. The interpreters sit as near the screen as they can.
pub fn seating_from(scene: Scene, viewer: Chair) -> Seating? {
  claim if result is some(found) { found.viewer == viewer }
  claim if result is none { not works_from(scene, viewer) }

  usable = try usable_spots(scene, viewer)
  for team in teams(scene, viewer, usable) {
    if opening(viewer, team, usable).completed(scene.meeting) is some(found) { return found }
  }

  none
}

// Where someone can sit without hiding a screen. It's none if the screens rule out her own chair.
fn usable_spots(scene: Scene, viewer: Chair) -> List<Spot>? {
  proof her_chair_suits(scene, viewer)
  if screens_in_use(scene).any(it => scene.screen_trouble(viewer, it) is not none) { return none }
  if not scene.fits_angle(viewer.at, []) { return none }
  spots_around(scene, viewer).filter(spot => not spot.hides_screen)
}

// Each way to seat the interpreters, starting nearest the screen.
fn teams(scene: Scene, viewer: Chair, usable: [Spot]) -> List<List<Spot>> {
  if scene.meeting.interpreters() == 0 { return [[]] }
  choices =
    usable.filter(it => it.suits_interpreter).sorted_by(it => glance(scene, viewer, it.chair))
  if scene.meeting.interpreters() == 1 { return choices.map(spot => [spot]) }
  choices.flat_map(first => {
    choices
      .filter(second => not first.crowds(second) and not second.crowds(first))
      .filter(second => scene.fits_both(viewer.at, first.chair, second.chair))
      .map(second => [first, second])
  })
}

// She and the interpreters are seated. Anyone may have a `free` spot, and the `candidates` are
// those that suit a speaker.
data Opening { viewer: Chair, interpreters: List<Chair>, candidates: List<Spot>, free: List<Spot> }

fn opening(viewer: Chair, team: [Spot], usable: [Spot]) -> Opening {
  free = usable.filter(spot => not team.any(it => spot.crowds(it)))
  var candidates = free.filter(spot => spot.suits_speaker and not team.any(it => it.hides(spot)))

  // The first seating that works is kept, so the easiest chairs to watch are tried first.
  candidates.sort_by(spot => spot.strain)
  Opening { viewer, interpreters: team.map(spot => spot.chair), candidates, free }
}

fn Opening.completed(self, meeting: Meeting) -> Seating? {
  (speakers, listeners) = try choose(@candidates, @free, meeting.speakers, meeting.listeners())
  Seating { viewer: @viewer, interpreters: @interpreters, speakers, listeners }
}

data Rated { seating: Seating, burden: Burden }

// The best of a rival and the seatings that complete an opening. Those all have the same fan, so
// each one that's found just rules out the faces that are too far off to beat it.
fn improve(scene: Scene, take start: Opening, take rival: Rated?) -> Rated? {
  var best = rival, left = start
  eye = left.viewer.at
  fan = Fan {
    has_long_turn: long_turn(scene, left.viewer, left.interpreters) is not none,
    spread: spread_from(scene, eye, left.interpreters),
  }

  loop {
    if best is some(it) {
      if not left.interpreters.all(chair => fan.burden(eye, chair).is_less_than(it.burden)) {
        return best
      }

      left.candidates.retain(spot => fan.burden(eye, spot.chair).is_less_than(it.burden))
    }

    found = left.completed(scene.meeting) else return best
    best = Rated { burden: burden(scene, found), seating: found }
  }
}

data Fan { has_long_turn: Bool, spread: F64 }

// What a seating with this fan asks of her, if the farthest face is in this chair.
fn Fan.burden(self, eye: Point, chair: Chair) -> Burden {
  Burden { has_long_turn: @has_long_turn, effort: effort_of(distance(eye, chair.at), @spread) }
}

// Picks the speakers' chairs from `candidates`, so as to leave enough of `free` for the listeners.
fn choose(
  candidates: [Spot],
  free: [Spot],
  speakers: Int,
  listeners: Int,
) -> (List<Chair>, List<Chair>)? {
  claim if result is none {
    every goal: Seating { not can_reach(goal, candidates, free, speakers, listeners) }
  }

  if free.size < speakers + listeners { return none }
  if speakers == 0 { return ([], free[..listeners].map(spot => spot.chair)) }

  for i, spot in candidates {
    invariant every goal: Seating {
      if can_reach(goal, candidates, free, speakers, listeners) {
        can_reach(goal, candidates[i..], free, speakers, listeners)
      }
    }

    if candidates.size - i < speakers { break }
    rest = still_visible(candidates[i + 1..], spot)
    left = still_free(free, spot)
    prove every goal: Seating {
      if can_reach(goal, candidates[i..], free, speakers, listeners) {
        can_reach(goal, rest, left, speakers - 1, listeners)
          or can_reach(goal, candidates[i + 1..], free, speakers, listeners)
      }
    } by {
      take_or_skip(goal, candidates[i..], free, speakers, listeners, rest, left)
    }

    if choose(rest, left, speakers - 1, listeners) is some((chosen, listening)) {
      return ([spot.chair] + chosen, listening)
    }
  }

  none
}

// Where anyone can still sit, once there's a face that she needs in `taken`.
fn still_free(spots: [Spot], taken: Spot) -> List<Spot> {
  claim is_still_free(result, spots, taken)

  spots.filter(spot => spot.index != taken.index and not spot.hides(taken))
}

// Where a speaker can still sit. They mustn't be hidden, either.
fn still_visible(spots: [Spot], taken: Spot) -> List<Spot> {
  claim is_still_visible(result, spots, taken)

  still_free(spots, taken).filter(spot => not taken.hides(spot))
}
