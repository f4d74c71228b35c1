// When no seating works, a fair attempt shows why. It may not be the best there is, and it's never
// offered as a suggestion.
import ./burden { effort }
import ./geometry { Angle }
import ./meeting { Meeting, Needs, longest_reach }
import ./room { Chair, Room }
import ./search { seating_from }
import ./seating { Seating }
import ./sight { Scene }
import ./survey { Spot, glance, spots_around }

// An attempt from any chair. If taking one obstacle away would make the room work, nothing else
// will be wrong, so she's told of something that's worth mending.
pub fn near_miss(scene: Scene) -> Seating {
  for easier in eased(scene) {
    if fairest(scene, easier, scene.room.chairs) is some(found) {
      return at_lowest_step(scene, scene.room.chairs, found)
    }
  }

  attempts = scene.room.chairs.map(viewer => attempt(scene, viewer))
  attempts.min_by(it => flaws(scene, it)) else panic("a room has chairs")
}

// The same from one chair, where the first obstacle to try without is an open blind.
pub fn near_miss_from(scene: Scene, viewer: Chair) -> Seating {
  claim result.viewer == viewer

  shaded = Scene { ..scene, closed_blinds: scene.useful_blinds() }
  for easier in [shaded] + eased(scene) {
    if seating_from(easier, viewer) is some(found) { return at_lowest_step(scene, [viewer], found) }
  }

  attempt(scene, viewer)
}

// A seating that works in an easier scene, from whichever chair has the least wrong in the real
// one.
fn fairest(scene: Scene, easier: Scene, viewers: [Chair]) -> Seating? {
  claim if result is some(found) { viewers.has(found.viewer) }

  seatings = viewers.filter_map(viewer => seating_from(easier, viewer))
  seatings.min_by(it => (flaws(scene, it), effort(scene, it)))
}

// If her angle is an attempt's only problem, she's shown one that works at the lowest step of the
// slider that would do. A wider one would make the room seem further out of reach than it is.
fn at_lowest_step(scene: Scene, viewers: [Chair], tried: Seating) -> Seating {
  claim result == tried or viewers.has(result.viewer)

  if tried.fits_angle(scene) or flaws(scene, tried) > 1 { return tried }
  needs = scene.meeting.needs
  for angle in Angle.all.filter(it => it.degrees > needs.angle.degrees) {
    wider = with_needs(scene, Needs { ..needs, angle })
    if tried.fits_angle(wider) { break }
    if fairest(scene, wider, viewers) is some(found) { return found }
  }

  tried
}

fn flaws(scene: Scene, seated: Seating) -> Int {
  seated.faults(scene).size
    + seated.unseen(scene).size
    + if seated.fits_angle(scene) { 0 } else { 1 }
}

// The scene without each of its obstacles in turn, and then without any of them.
fn eased(scene: Scene) -> List<Scene> {
  (plan, needs) = (scene.room, scene.meeting.needs)
  glaring = plan.windows.filter(window => scene.is_glaring(window))

  var rooms = glaring.map(window => Room { ..plan, windows: glaring.filter(it => it != window) })
  if glaring.size > 1 { rooms.push(Room { ..plan, windows: [] }) }
  if not plan.pillars.is_empty() { rooms.push(Room { ..plan, pillars: [] }) }
  if not plan.shadows.is_empty() { rooms.push(Room { ..plan, shadows: [] }) }
  bare = Scene { ..scene, room: Room { ..plan, windows: [], pillars: [], shadows: [] } }

  var lesser: List<Needs> = [
    Needs { ..needs, angle: :deg_110 },
    Needs { ..needs, reach: longest_reach },
  ]
  if needs.has_interpreter and needs.signs { lesser.push(Needs { ..needs, signs: false }) }

  rooms.map(room => Scene { ..scene, room })
    + lesser.map(it => with_needs(scene, it))
    + [with_needs(bare, Needs { ..needs, angle: :deg_110, reach: longest_reach })]
}

fn with_needs(scene: Scene, needs: Needs) -> Scene {
  Scene { ..scene, meeting: Meeting { ..scene.meeting, needs } }
}

data Draft { free: List<Spot>, watched: List<Spot> = [] }

// This seats people greedily, so some of its faults may be of its own making.
fn attempt(scene: Scene, viewer: Chair) -> Seating {
  require scene.room.chairs.size >= scene.meeting.chairs_needed()

  var draft = Draft { free: spots_around(scene, viewer) }
  var seated = Seating { viewer, interpreters: [], speakers: [], listeners: [] }
  for _ in 0..scene.meeting.interpreters() {
    spot = copy draft.free.min_by(
      it => (draft.harm_to_face(it, it.suits_interpreter), glance(scene, viewer, it.chair))
    )
    seated.interpreters.push(draft.seat(spot, is_watched: true))
  }

  for _ in 0..scene.meeting.speakers {
    spot = copy draft.free.min_by(
      it => (draft.harm_to_face(it, it.suits_speaker), draft.free.count(other => it.hides(other)))
    )
    seated.speakers.push(draft.seat(spot, is_watched: true))
  }

  for _ in 0..scene.meeting.listeners() {
    seated.listeners.push(draft.seat(draft.free.min_by(it => draft.harm(it))))
  }

  seated
}

// How many things that she needs someone in this spot would hide.
fn Draft.harm(self, spot: Spot) -> Int {
  @watched.count(other => spot.hides(other)) + if spot.hides_screen { 1 } else { 0 }
}

fn Draft.harm_to_face(self, spot: Spot, is_suitable: Bool) -> Int {
  is_visible = is_suitable and not @watched.any(other => other.hides(spot))
  @harm(spot) + if is_visible { 0 } else { 1 }
}

fn Draft.seat(edit self, take choice: Spot?, is_watched: Bool = false) -> Chair {
  spot = choice else panic("the room has enough chairs")
  @free.retain(other => other.index != spot.index)
  if is_watched { @watched.push(spot) }
  spot.chair
}
