// When no seating works, a fair attempt shows why. It's made greedily, so it may not be the best
// there is, and it's never offered as a suggestion.
import ./room { Chair }
import ./search { seating_from }
import ./seating { Seating }
import ./sight { Scene }
import ./survey { Spot, glance, spots_around }

// The attempt that goes least wrong, from any chair.
pub fn near_miss(scene: Scene) -> Seating {
  attempts = scene.room.chairs.map(viewer => attempt(scene, viewer))
  attempts.min_by(it => it.faults(scene).size + if it.fits_angle(scene) { 0 } else { 1 })
    else panic("a room has chairs")
}

// An attempt from one chair. If only an open blind spoils that chair, nothing else will be wrong.
pub fn near_miss_from(scene: Scene, viewer: Chair) -> Seating {
  claim result.viewer == viewer

  shaded = Scene { ..scene, closed_blinds: scene.useful_blinds() }
  seating_from(shaded, viewer) else attempt(scene, viewer)
}

data Draft { free: List<Spot>, watched: List<Spot> = [] }

fn attempt(scene: Scene, viewer: Chair) -> Seating {
  require scene.room.chairs.size >= scene.meeting.chairs_needed()

  var draft = Draft { free: spots_around(scene, viewer) }
  var seated = Seating { viewer, interpreter: none, speakers: [], listeners: [] }
  if scene.meeting.needs.has_interpreter {
    spot = copy draft.free.min_by(
      it => (draft.harm_to_face(it, it.suits_interpreter), glance(scene, viewer, it.chair))
    )
    seated.interpreter = draft.seat(spot, is_watched: true)
  }

  for _ in 0..scene.meeting.speakers {
    spot = copy draft.free.min_by(
      it => (draft.harm_to_face(it, it.suits_speaker), draft.free.count(other => it.hides(other)))
    )
    seated.speakers.push(draft.seat(spot, is_watched: true))
  }

  for _ in 0..scene.meeting.listeners() {
    seated.listeners.push(draft.seat(draft.free.min_by(it => draft.harm(it))))
  }

  seated
}

// How many things that she needs someone in this spot would hide.
fn Draft.harm(self, spot: Spot) -> Int {
  @watched.count(other => spot.hides(other)) + if spot.hides_screen { 1 } else { 0 }
}

fn Draft.harm_to_face(self, spot: Spot, is_suitable: Bool) -> Int {
  is_visible = is_suitable and not @watched.any(other => other.hides(spot))
  @harm(spot) + if is_visible { 0 } else { 1 }
}

fn Draft.seat(edit self, take choice: Spot?, is_watched: Bool = false) -> Chair {
  spot = choice else panic("the room has enough chairs")
  @free.retain(other => other.index != spot.index)
  if is_watched { @watched.push(spot) }
  spot.chair
}
