// Decides whether a room will do for a meeting, and draws up the shortlist.
import ./attempt { attempt }
import ./burden { effort, has_long_turn }
import ./meeting { Meeting }
import ./room { Chair, Room, Wall }
import ./schedule { Booking, clash, is_free }
import ./search { avoids_long_turn_from, best_seating, is_easiest_from, seating_from, works_from }
import ./seating { Seating }
import ./sight { Scene }
import ./suggestion {
  Suggestion, has_enough_chairs, interpreters_wanted, keeps_every_rule, only_sunny_blinds_matter,
}

part proofs/finder

pub type Verdict = works(Suggestion) | too_small | booked(Booking) | no_clear_seat(attempt: Seating)

// The scene has the blinds closed that the verdict counts on.
pub type Finding { pub readonly scene: Scene, pub readonly verdict: Verdict }
  // A Suggestion keeps its promises for its own scene, so that has to be the one it's shown in.
  claim if @verdict is :works(found) { found.scene == @scene }
  // A room is ruled out only if no seating would do with any blinds, and no fewer blinds would do.
  claim every blinds: List<Wall> {
    if works_with(@scene.room, @scene.meeting, blinds) {
      @verdict is :works(_) and @scene.closed_blinds.size <= blinds.size
    }
  }
  // She has a long turn only if every seating that works with these blinds has one.
  claim if @verdict is :works(found) { turns_her_only_if_needed(@scene, found.seating) }
  // No seating that works with these blinds is easier, unless it would bring a long turn.
  claim if @verdict is :works(found) { is_the_easiest(@scene, found.seating) }
  claim is_a_true_reason(@verdict, @scene.room, @scene.meeting)

pub data Shortlist { ready: List<Finding>, with_blinds: List<Finding>, ruled_out: List<Finding> }

pub fn Finding.name(self) -> Text { @scene.room.name }

pub fn Finding.suggestion(self) -> Suggestion? {
  if @verdict is :works(found) { found } else { none }
}

// Some seating keeps every rule, with just these blinds closed.
pub spec fn works_with(room: Room, meeting: Meeting, closed_blinds: List<Wall>) -> Bool {
  any seating: Seating {
    keeps_every_rule(Scene { room, meeting, closed_blinds }, seating)
  }
}

spec fn turns_her_only_if_needed(scene: Scene, seating: Seating) -> Bool {
  opaque

  not has_long_turn(scene, seating) or every other: Seating {
    if keeps_every_rule(scene, other) { has_long_turn(scene, other) }
  }
}

spec fn is_the_easiest(scene: Scene, seating: Seating) -> Bool {
  opaque

  every other: Seating {
    if keeps_every_rule(scene, other)
        and (has_long_turn(scene, seating) or not has_long_turn(scene, other)) {
      not (effort(scene, other) < effort(scene, seating))
    }
  }
}

spec fn is_a_true_reason(verdict: Verdict, room: Room, meeting: Meeting) -> Bool {
  attendees = meeting.head_count + interpreters_wanted(meeting)

  match verdict {
    :works(_) => true
    :too_small => room.chairs.size < attendees
    :booked(booking) =>
      room.diary.has(booking) and not is_free([booking], meeting.day, meeting.period)
    :no_clear_seat(_) =>
      room.chairs.size >= attendees and is_free(room.diary, meeting.day, meeting.period)
  }
}

pub fn judge(room: Room, meeting: Meeting) -> Finding {
  claim result.scene.room == room and result.scene.meeting == meeting

  var scene = Scene { room, meeting }
  prove every blinds: List<Wall> {
    if works_with(room, meeting, blinds) { room.chairs.size >= meeting.chairs_needed() }
  } by {
    it_is_large_enough(room, meeting, blinds)
  }

  if room.chairs.size < meeting.chairs_needed() { return Finding { scene, verdict: :too_small } }
  if clash(room.diary, meeting.day, meeting.period) is some(booking) {
    return Finding { scene, verdict: :booked(booking) }
  }

  if fewest_blinds(room, meeting) is some(blinds) {
    scene.closed_blinds = blinds
    found = easiest_seating(scene) else panic("the room works with these blinds")
    verdict = Verdict.works(checked(scene, found))
    return Finding { scene, verdict }
  }

  // Every useful blind is closed, so that the attempt isn't blamed on one that could be.
  scene.closed_blinds = scene.useful_blinds()
  verdict = Verdict.no_clear_seat(attempt(scene, room.chairs))
  Finding { scene, verdict }
}

// The blinds to close for the room to work, if any will do. This stops at the first seating that it
// finds, so it's much quicker than `judge`.
pub fn fewest_blinds(room: Room, meeting: Meeting) -> List<Wall>? {
  claim if result is some(closed) { works_with(room, meeting, closed) }
  claim every blinds: List<Wall> {
    if works_with(room, meeting, blinds) { result is some(closed) and closed.size <= blinds.size }
  }

  var scene = Scene { room, meeting }
  useful = scene.useful_blinds()
  ways = ways_to_close(useful)
  prove every blinds: List<Wall> {
    if works_with(room, meeting, blinds) {
      any way in ways { way.size <= blinds.size and works_with(room, meeting, way) }
    }
  } by {
    some_way_will_do(room, meeting, blinds, useful, ways)
  }

  for i, blinds in ways {
    invariant every tried in ways[..i] { not works_with(room, meeting, tried) }

    scene.closed_blinds = blinds
    if has_a_chair(scene) { return blinds }
  }

  none
}

fn has_a_chair(scene: Scene) -> Bool {
  claim result == any seating: Seating { keeps_every_rule(scene, seating) }

  for viewer in scene.room.chairs {
    if can_sit_in(scene, viewer) { return true }
  }

  false
}

// Whether the others can be seated so that this chair works for her.
pub fn can_sit_in(scene: Scene, viewer: Chair) -> Bool {
  claim result == works_from(scene, viewer)

  found = seating_from(scene, viewer) else return false
  _ = checked(scene, found)
  true
}

// Every choice of blinds, with the fewest first, so that none is closed for nothing.
fn ways_to_close(walls: [Wall]) -> List<List<Wall>> {
  claim every wanted: List<Wall> {
    any way in result { way == walls.filter(wall => wanted.has(wall)) }
  }

  claim every later in 0..result.size {
    every earlier in 0..later { result[earlier].size <= result[later].size }
  }

  var ways: List<List<Wall>> = [[]]
  for wall in walls { ways += ways.map(way => way + [wall]) }
  ways.sorted_by(way => way.size)
}

fn easiest_seating(scene: Scene) -> Seating? {
  claim if result is none {
    every seating: Seating { not keeps_every_rule(scene, seating) }
  }

  claim if result is some(found) { turns_her_only_if_needed(scene, found) }
  claim if result is some(found) { is_the_easiest(scene, found) }

  prove every other: Seating {
    if keeps_every_rule(scene, other) and not has_long_turn(scene, other) {
      scene.room.chairs.has(other.viewer) and avoids_long_turn_from(scene, other.viewer)
    }
  }

  best_seating(scene, scene.room.chairs)
}

// It's proved that the search misses nothing, but not that what it finds is right. So each of its
// answers is checked before it's said to work.
pub fn checked(scene: Scene, found: Seating) -> Suggestion {
  Suggestion.of(scene, found) else panic("the search proposed a seating that breaks a rule")
}

// The rooms that work come with the least tiring first, and those with a long turn last.
pub fn shortlist(rooms: [Room], meeting: Meeting) -> Shortlist {
  // Each room is listed once, as it was judged for this meeting, and under the right heading.
  spec listed = result.ready + result.with_blinds + result.ruled_out
  claim is_permutation(listed.map(finding => finding.scene.room), rooms)
  claim every finding in listed { finding.scene.meeting == meeting }
  claim every it in result.ready {
    it.verdict is :works(_) and it.scene.closed_blinds.is_empty()
  }

  claim every it in result.with_blinds {
    it.verdict is :works(_) and not it.scene.closed_blinds.is_empty()
  }

  claim every it in result.ruled_out { it.verdict is not :works(_) }
  claim has_long_turns_last(result.ready) and has_long_turns_last(result.with_blinds)

  var list = Shortlist { ready: [], with_blinds: [], ruled_out: [] }
  findings = rooms.map(room => judge(room, meeting))
  prove findings.map(finding => finding.scene.room) == rooms
  ranked = in_order(findings)
  spec all = ranked
  for i, finding in take ranked {
    invariant is_permutation(list.ready + list.with_blinds + list.ruled_out, all[..i])
    invariant has_long_turns_last(list.ready) and has_long_turns_last(list.with_blinds)
    invariant every it in list.ready + list.with_blinds {
      if it.turns_her() {
        every later in all[i..] { later.turns_her() }
      }
    }

    match finding.verdict {
      :works(_) if finding.scene.closed_blinds.is_empty() => list.ready.push(finding)
      :works(_) => list.with_blinds.push(finding)
      else => list.ruled_out.push(finding)
    }
  }

  list
}

fn in_order(take findings: List<Finding>) -> List<Finding> {
  claim is_permutation(result, findings) and has_long_turns_last(result)

  findings.sorted_by(rank).sorted_by(it => it.turns_her())
}

spec fn has_long_turns_last(findings: [Finding]) -> Bool {
  every later in 0..findings.size {
    every earlier in 0..later {
      findings[later].turns_her() or not findings[earlier].turns_her()
    }
  }
}

fn Finding.turns_her(self) -> Bool {
  @verdict is :works(found) and has_long_turn(@scene, found.seating)
}

fn rank(finding: Finding) -> F64 {
  finding.suggestion().map(found => effort(found.scene, found.seating)) else 0.0
}

pub fn Shortlist.all(self) -> List<Finding> { @ready + @with_blinds + @ruled_out }

// The room with this name, or else the best one.
pub fn Shortlist.pick(self, name: Text?) -> Finding? {
  findings = @all()
  findings.first_where(it => name == it.name()) else try findings.first()
}
