// Looks for a seating in which she can see everything. It backtracks through every possibility, so
// if it finds none, there is none.
import ./measures { distance }
import ./room { Chair }
import ./seating { Seating }
import ./sight { Scene }
import ./survey { Spot, glance, screens_in_use, spots_around }

pub fn seating_from(scene: Scene, viewer: Chair) -> Seating? {
  claim if result is some(found) { found.viewer == viewer }

  if screens_in_use(scene).any(it => scene.screen_trouble(viewer, it) is not none) { return none }
  if not scene.fits_angle(viewer.at, none) { return none }

  spots = spots_around(scene, viewer)
  usable = spots.filter(spot => not spot.hides_screen)
  if not scene.meeting.needs.has_interpreter { return seat_others(scene, viewer, none, usable) }

  choices = usable.filter(spot => spot.suits_interpreter)
  for choice in choices.sorted_by(spot => glance(scene, viewer, spot.chair)) {
    if seat_others(scene, viewer, choice, usable) is some(found) { return found }
  }

  none
}

fn seat_others(scene: Scene, viewer: Chair, interpreter: Spot?, usable: List<Spot>) -> Seating? {
  var free = usable
  var candidates = usable.filter(spot => spot.suits_speaker)
  if interpreter is some(taken) {
    free = still_free(free, taken)
    candidates = still_visible(candidates, taken)
  }

  // The first seating that works is kept, so the easiest chairs to watch are tried first.
  candidates.sort_by(
    spot => glance(scene, viewer, spot.chair) + distance(viewer.at, spot.chair.at) / 10.0
  )

  meeting = scene.meeting
  (speakers, listeners) = try choose(candidates, free, meeting.speakers, meeting.listeners())
  Seating { viewer, interpreter: interpreter?.chair, speakers, listeners }
}

// Picks the speakers' chairs from `candidates`, so as to leave enough of `free` for the listeners.
fn choose(
  candidates: [Spot],
  free: [Spot],
  speakers: Int,
  listeners: Int,
) -> (List<Chair>, List<Chair>)? {
  if free.size < speakers + listeners { return none }
  if speakers == 0 { return ([], free[..listeners].map(spot => spot.chair)) }

  for i, spot in candidates {
    if candidates.size - i < speakers { break }
    rest = still_visible(candidates[i + 1..], spot)
    if choose(rest, still_free(free, spot), speakers - 1, listeners) is some((chosen, listening)) {
      return ([spot.chair] + chosen, listening)
    }
  }

  none
}

// Where anyone can still sit, once there's a face that she needs in `taken`.
fn still_free(spots: [Spot], taken: Spot) -> List<Spot> {
  spots.filter(spot => spot.index != taken.index and not spot.hides(taken))
}

// Where a speaker can still sit. They mustn't be hidden, either.
fn still_visible(spots: [Spot], taken: Spot) -> List<Spot> {
  still_free(spots, taken).filter(spot => not taken.hides(spot))
}
