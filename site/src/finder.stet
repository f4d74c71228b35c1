// Decides whether a room will do for a meeting, and draws up the shortlist.
import ./measures { effort }
import ./meeting { Meeting }
import ./room { Room, Wall }
import ./schedule { Booking, clash }
import ./search { seating_from }
import ./sight { Scene }
import ./suggestion { Suggestion }

// The easiest seating in a room, and one for each other chair that she could take instead.
pub data Offer { best: Suggestion, alternatives: List<Suggestion> }

pub type Verdict = works(Offer) | too_small | booked(Booking) | no_clear_seat

pub data Finding { room: Room, verdict: Verdict }

pub data Shortlist { ready: List<Finding>, with_blinds: List<Finding>, ruled_out: List<Finding> }

pub fn Offer.blinds(self) -> List<Wall> { @best.scene.closed_blinds }

pub fn Finding.offer(self) -> Offer? {
  if @verdict is :works(offer) { offer } else { none }
}

// The room as it would be for the meeting, with any blinds that it needs closed.
pub fn Finding.scene(self, meeting: Meeting) -> Scene {
  @offer()?.best.scene else Scene { room: @room, meeting }
}

pub fn judge(room: Room, meeting: Meeting) -> Verdict {
  // A Suggestion keeps its promises for its own scene, so that has to be the one that was asked
  // about.
  claim if result is :works(offer) {
    every it in [offer.best] + offer.alternatives {
      it.scene.room == room and it.scene.meeting == meeting
    }
  }

  if room.chairs.size < meeting.chairs_needed() { return :too_small }
  if clash(room.diary, meeting.day, meeting.period) is some(booking) { return :booked(booking) }

  var scene = Scene { room, meeting }
  for blinds in take ways_to_close(useful_blinds(room, meeting)) {
    scene.closed_blinds = blinds
    if offer_in(scene) is some(offer) { return :works(offer) }
  }

  :no_clear_seat
}

// The walls that have the sun on a window with a blind.
pub fn useful_blinds(room: Room, meeting: Meeting) -> List<Wall> {
  Wall.all.filter(
    wall => room.windows.any(it => it.wall == wall and it.has_blind and it.is_sunny(meeting.period))
  )
}

// Every choice of blinds, with the fewest first, so that none is closed for nothing.
fn ways_to_close(walls: [Wall]) -> List<List<Wall>> {
  var ways: List<List<Wall>> = [[]]
  for wall in walls { ways += ways.map(way => way + [wall]) }
  ways.sorted_by(way => way.size)
}

fn offer_in(scene: Scene) -> Offer? {
  seatings = scene.room.chairs.filter_map(viewer => seating_from(scene, viewer))
  var suggestions = seatings
    .sorted_by(it => effort(scene, it))
    .map(
      it => Suggestion.of(scene, it) else panic("the search proposed a seating that breaks a rule")
    )
  if suggestions.is_empty() { return none }

  best = suggestions.remove(0)
  Offer { best, alternatives: suggestions }
}

// The rooms that work come with the least tiring first.
pub fn shortlist(rooms: [Room], meeting: Meeting) -> Shortlist {
  var list = Shortlist { ready: [], with_blinds: [], ruled_out: [] }
  findings = rooms.map(room => Finding { room, verdict: judge(room, meeting) })
  for finding in findings.sorted_by(rank) {
    match finding.verdict {
      :works(offer) if offer.blinds().is_empty() => list.ready.push(finding)
      :works(_) => list.with_blinds.push(finding)
      else => list.ruled_out.push(finding)
    }
  }

  list
}

fn rank(finding: Finding) -> F64 {
  finding.offer().map(offer => effort(offer.best.scene, offer.best.seating)) else 0.0
}

pub fn Shortlist.all(self) -> List<Finding> { @ready + @with_blinds + @ruled_out }

// The room with this name, or else the best one.
pub fn Shortlist.pick(self, name: Text?) -> Finding? {
  findings = @all()
  findings.first_where(it => name == it.room.name) else try findings.first()
}
