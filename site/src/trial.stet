// What a room looks like as it's suggested, or with a chair and blinds of her own choosing.
import ./attempt { attempt }
import ./burden { has_long_turn }
import ./finder { Finding, can_sit_in, checked }
import ./room { Chair, Wall }
import ./search { avoids_long_turn_from, best_seating, is_easiest_from, works_from }
import ./seating { Seating }
import ./sight { Scene }
import ./spare { spare_chair }
import ./suggestion { Suggestion, keeps_every_rule }

// Whether she left each blind closed. It has only the walls whose blinds she has switched herself.
pub type Switches = Map<Wall, Bool>

pub data Trial { viewer: Chair, switches: Switches = Map() }

// A room that's booked or too small is shown with nobody in it.
pub type Outcome = clear(Suggestion) | flawed(Seating) | unused

pub type Showing {
  pub readonly scene: Scene,
  pub readonly outcome: Outcome,
  pub readonly is_trial: Bool = false,
  // These are kept even where they make no difference to this meeting.
  switches: Switches,
}
  claim if @outcome is :clear(found) { found.scene == @scene }
  // She has a long turn only if every seating from that chair has one.
  claim if @outcome is :clear(found) and has_long_turn(@scene, found.seating) {
    not avoids_long_turn_from(@scene, found.seating.viewer)
  }
  // Of the rest, none from that chair is easier.
  claim if @outcome is :clear(found) {
    is_easiest_from(@scene, found.seating.viewer, found.seating)
  }
  // The page says that such a chair doesn't work, however the others sit.
  claim if @outcome is :flawed(tried) { not works_from(@scene, tried.viewer) }
  claim if @outcome is :unused {
    every seating: Seating { not keeps_every_rule(@scene, seating) }
  }

pub fn Showing.seating(self) -> Seating? {
  match @outcome {
    :clear(found) => found.seating
    :flawed(tried) => tried
    :unused => none
  }
}

pub fn Showing.spare(self) -> Chair? {
  // The sketch is given the chair that the notes and the message name, and none for an attempt.
  claim if @outcome is :clear(found) { result == spare_chair(found) } else { result is none }

  if @outcome is :clear(found) { spare_chair(found) } else { none }
}

// A trial outlasts changes to the meeting, so that she can watch their effect on one chair.
pub fn show(finding: Finding, trial: Trial?) -> Showing {
  // Whatever she tries, it's in the room and for the meeting that she asked about.
  claim result.scene.room == finding.scene.room and result.scene.meeting == finding.scene.meeting
  claim (result.outcome is :unused) == (finding.verdict is :too_small | :booked(_))
  claim if not result.is_trial { result.scene == finding.scene }

  // Until she tries something, the open room has the very seating that the shortlist speaks of.
  claim if trial is none { not result.is_trial }
  claim if not result.is_trial and finding.verdict is :works(found) {
    result.outcome == Outcome.clear(found)
  }

  // She's shown the chair that she chose. Each blind that matters is as she left it, or else as it
  // is when she opens the room.
  claim if trial is some(wanted) and result.seating() is some(seated) {
    seated.viewer == wanted.viewer and every wall in finding.scene.useful_blinds() {
      result.scene.closed_blinds.has(wall)
        == (wanted.switches.get(wall) else finding.scene.closed_blinds.has(wall))
    }
  }

  claim if trial is some(wanted) {
    result.switches == wanted.switches
  } else {
    result.switches.is_empty()
  }

  switches = trial?.switches else Switches()
  usual = Showing { scene: finding.scene, outcome: usual_outcome(finding), switches }
  wanted = trial else return usual
  seated = usual.seating() else return usual

  closed_blinds = finding.scene.useful_blinds()
    .filter(wall => switches.get(wall) else finding.scene.closed_blinds.has(wall))
  if wanted.viewer == seated.viewer and closed_blinds == finding.scene.closed_blinds {
    return usual
  }

  scene = Scene { ..finding.scene, closed_blinds }
  outcome = if suggest_from(scene, wanted.viewer) is some(found) {
    Outcome.clear(found)
  } else {
    Outcome.flawed(attempt(scene, [wanted.viewer]))
  }

  Showing { scene, outcome, is_trial: true, switches }
}

fn usual_outcome(finding: Finding) -> Outcome {
  match finding.verdict {
    :works(found) => :clear(found)
    :no_clear_seat(tried) => :flawed(tried)
    :too_small | :booked(_) => :unused
  }
}

pub fn Showing.moved_to(self, viewer: Chair) -> Trial {
  // Trying a chair switches no blind, and forgets none.
  claim result.viewer == viewer and result.switches == @switches

  Trial { viewer, switches: @switches }
}

pub fn Showing.with_blind(self, wall: Wall, is_closed: Bool) -> Trial? {
  // She stays in her chair, and each wall's blind is separate.
  claim result?.viewer == @seating()?.viewer
  claim if result is some(next) {
    next.switches.get(wall) == is_closed and every other: Wall {
      other == wall or next.switches.get(other) == @switches.get(other)
    }
  }

  var next = @moved_to((try @seating()).viewer)
  next.switches[wall] = is_closed
  next
}

// The chairs that would work for her, with the blinds as they are.
pub fn Showing.clear_chairs(self) -> List<Chair> {
  claim every chair in @scene.room.chairs { result.has(chair) == works_from(@scene, chair) }

  if @outcome is :unused { return [] }
  @scene.room.chairs.filter(chair => can_sit_in(@scene, chair))
}

fn suggest_from(scene: Scene, viewer: Chair) -> Suggestion? {
  claim (result is not none) == works_from(scene, viewer)
  claim if result is some(found) { found.scene == scene and found.seating.viewer == viewer }
  claim if result is some(found) and has_long_turn(scene, found.seating) {
    not avoids_long_turn_from(scene, viewer)
  }

  claim if result is some(found) { is_easiest_from(scene, viewer, found.seating) }

  checked(scene, try best_seating(scene, [viewer]))
}
