// When no seating works, a fair attempt shows why. It may not be the best there is, and it's never
// offered as a suggestion.
import ./burden { effort }
import ./geometry { Angle }
import ./meeting { Needs, longest_reach }
import ./room { Chair, Room, Window }
import ./search { seating_from }
import ./seating { Seating }
import ./sight { Scene }
import ./survey { Spot, glance, spots_around }

// What an attempt can be blamed on.
type Obstacle =
  | open_blinds
  | window(Window)
  | all_windows
  | pillars
  | dark_patches
  | her_angle
  | her_reach
  | being_seen
  // All of the above together, though she still has to be seen.
  | nearly_all

// A room or a chair is blamed on the first of these that would be enough to mend. So their order is
// one of the page's rules, and README.md gives it.
fn obstacles_in(scene: Scene) -> List<Obstacle> {
  (plan, needs) = (scene.room, scene.meeting.needs)
  glaring = plan.windows.filter(window => scene.is_glaring(window))

  var obstacles = List<Obstacle>()
  if glaring.any(window => window.has_blind) { obstacles.push(:open_blinds) }
  obstacles += glaring.map(window => Obstacle.window(window))
  if glaring.size > 1 { obstacles.push(:all_windows) }
  if not plan.pillars.is_empty() { obstacles.push(:pillars) }
  if not plan.shadows.is_empty() { obstacles.push(:dark_patches) }
  obstacles.push(:her_angle)
  obstacles.push(:her_reach)
  if needs.has_interpreter and needs.signs { obstacles.push(:being_seen) }
  obstacles.push(:nearly_all)
  obstacles
}

fn without(scene: Scene, obstacle: Obstacle) -> Scene {
  var eased = scene
  match obstacle {
    :open_blinds => eased.closed_blinds = scene.useful_blinds()
    :window(bright) => eased.room.windows.retain(window => window != bright)
    :all_windows => eased.room.windows = []
    :pillars => eased.room.pillars = []
    :dark_patches => eased.room.shadows = []
    :her_angle => eased.meeting.needs.angle = :deg_110
    :her_reach => eased.meeting.needs.reach = longest_reach
    :being_seen => eased.meeting.needs.signs = false
    :nearly_all => {
      eased.room = Room { ..scene.room, windows: [], pillars: [], shadows: [] }
      eased.meeting.needs = Needs { ..scene.meeting.needs, angle: :deg_110, reach: longest_reach }
    }
  }

  eased
}

// An attempt with her in one of these chairs, none of which works. If taking one obstacle away
// would make one work, nothing else will be wrong, so she's told of something that's worth mending.
pub fn attempt(scene: Scene, viewers: [Chair]) -> Seating {
  claim viewers.has(result.viewer)

  for obstacle in obstacles_in(scene) {
    found = fairest(scene, without(scene, obstacle), viewers) else continue
    return if obstacle == :her_angle { at_lowest_step(scene, viewers, found) } else { found }
  }

  last_resorts = viewers.map(viewer => seat_greedily(scene, viewer))
  last_resorts.min_by(it => flaws(scene, it)) else panic("there's a chair to try")
}

// A seating that works in an easier scene, from whichever chair has the least wrong in the real
// one.
fn fairest(scene: Scene, easier: Scene, viewers: [Chair]) -> Seating? {
  claim if result is some(found) { viewers.has(found.viewer) }

  seatings = viewers.filter_map(viewer => seating_from(easier, viewer))
  seatings.min_by(it => (flaws(scene, it), effort(scene, it)))
}

// `widest` works at the top of the slider. She's shown a seating that works at the lowest step that
// would do, since a wider one would make the room seem further out of reach than it is.
fn at_lowest_step(scene: Scene, viewers: [Chair], widest: Seating) -> Seating {
  claim result == widest or viewers.has(result.viewer)

  var wider = scene
  for angle in Angle.all.filter(it => it.degrees > scene.meeting.needs.angle.degrees) {
    wider.meeting.needs.angle = angle
    if widest.fits_angle(wider) { break }
    if fairest(scene, wider, viewers) is some(found) { return found }
  }

  widest
}

fn flaws(scene: Scene, seated: Seating) -> Int {
  seated.faults(scene).size
    + seated.unseen(scene).size
    + if seated.fits_angle(scene) { 0 } else { 1 }
}

data Draft { free: List<Spot>, watched: List<Spot> = [] }

// Each person takes the least harmful chair that's left, so some of the faults may be of this
// seating's own making.
fn seat_greedily(scene: Scene, viewer: Chair) -> Seating {
  require scene.room.chairs.size >= scene.meeting.chairs_needed()

  var draft = Draft { free: spots_around(scene, viewer) }
  var seated = Seating { viewer, interpreters: [], speakers: [], listeners: [] }
  for _ in 0..scene.meeting.interpreters() {
    spot = copy draft.free.min_by(
      it => (draft.harm_to_face(it, it.suits_interpreter), glance(scene, viewer, it.chair))
    )
    seated.interpreters.push(draft.seat(spot, is_watched: true))
  }

  for _ in 0..scene.meeting.speakers {
    spot = copy draft.free.min_by(
      it => (draft.harm_to_face(it, it.suits_speaker), draft.free.count(other => it.hides(other)))
    )
    seated.speakers.push(draft.seat(spot, is_watched: true))
  }

  for _ in 0..scene.meeting.listeners() {
    seated.listeners.push(draft.seat(draft.free.min_by(it => draft.harm(it))))
  }

  seated
}

// How many things that she needs someone in this spot would hide.
fn Draft.harm(self, spot: Spot) -> Int {
  @watched.count(other => spot.hides(other)) + if spot.hides_screen { 1 } else { 0 }
}

fn Draft.harm_to_face(self, spot: Spot, is_suitable: Bool) -> Int {
  is_visible = is_suitable and not @watched.any(other => other.hides(spot))
  @harm(spot) + if is_visible { 0 } else { 1 }
}

fn Draft.seat(edit self, take choice: Spot?, is_watched: Bool = false) -> Chair {
  spot = choice else panic("the room has enough chairs")
  @free.retain(other => other.index != spot.index)
  if is_watched { @watched.push(spot) }
  spot.chair
}
