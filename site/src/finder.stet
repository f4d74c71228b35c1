// Decides whether a room will do for a meeting, and draws up the shortlist.
import ./measures { effort }
import ./meeting { Meeting }
import ./near_miss { near_miss }
import ./room { Room, Wall }
import ./schedule { Booking, clash }
import ./search { seating_from }
import ./seating { Seating }
import ./sight { Scene }
import ./suggestion { Suggestion }

pub type Verdict =
  | works(Suggestion)
  | too_small
  | booked(Booking)
  | no_clear_seat(near_miss: Seating)

// The scene has the blinds closed that the verdict counts on.
pub type Finding { pub readonly scene: Scene, pub readonly verdict: Verdict }
  // A Suggestion keeps its promises for its own scene, so that has to be the one it's shown in.
  claim if @verdict is :works(found) { found.scene == @scene }

pub data Shortlist { ready: List<Finding>, with_blinds: List<Finding>, ruled_out: List<Finding> }

pub fn Finding.name(self) -> Text { @scene.room.name }

pub fn Finding.suggestion(self) -> Suggestion? {
  if @verdict is :works(found) { found } else { none }
}

pub fn judge(room: Room, meeting: Meeting) -> Finding {
  claim result.scene.room == room and result.scene.meeting == meeting

  var scene = Scene { room, meeting }
  if room.chairs.size < meeting.chairs_needed() { return Finding { scene, verdict: :too_small } }
  if clash(room.diary, meeting.day, meeting.period) is some(booking) {
    return Finding { scene, verdict: :booked(booking) }
  }

  for blinds in take ways_to_close(scene.useful_blinds()) {
    scene.closed_blinds = blinds
    if easiest_seating(scene) is some(found) {
      verdict = Verdict.works(checked(scene, found))
      return Finding { scene, verdict }
    }
  }

  // Every useful blind is closed by now, so the near miss isn't blamed on one that could be.
  verdict = Verdict.no_clear_seat(near_miss(scene))
  Finding { scene, verdict }
}

// Every choice of blinds, with the fewest first, so that none is closed for nothing.
fn ways_to_close(walls: [Wall]) -> List<List<Wall>> {
  var ways: List<List<Wall>> = [[]]
  for wall in walls { ways += ways.map(way => way + [wall]) }
  ways.sorted_by(way => way.size)
}

fn easiest_seating(scene: Scene) -> Seating? {
  scene.room.chairs
    .filter_map(viewer => seating_from(scene, viewer))
    .min_by(it => effort(scene, it))
}

// The search isn't proved, so each of its answers is checked before anyone sees it.
pub fn checked(scene: Scene, found: Seating) -> Suggestion {
  Suggestion.of(scene, found) else panic("the search proposed a seating that breaks a rule")
}

// The rooms that work come with the least tiring first.
pub fn shortlist(rooms: [Room], meeting: Meeting) -> Shortlist {
  var list = Shortlist { ready: [], with_blinds: [], ruled_out: [] }
  for finding in take rooms.map(room => judge(room, meeting)).sorted_by(rank) {
    match finding.verdict {
      :works(_) if finding.scene.closed_blinds.is_empty() => list.ready.push(finding)
      :works(_) => list.with_blinds.push(finding)
      else => list.ruled_out.push(finding)
    }
  }

  list
}

fn rank(finding: Finding) -> F64 {
  finding.suggestion().map(found => effort(found.scene, found.seating)) else 0.0
}

pub fn Shortlist.all(self) -> List<Finding> { @ready + @with_blinds + @ruled_out }

// The room with this name, or else the best one.
pub fn Shortlist.pick(self, name: Text?) -> Finding? {
  findings = @all()
  findings.first_where(it => name == it.name()) else try findings.first()
}
