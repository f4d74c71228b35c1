// A chair for someone who wasn't counted, and comes just to listen. It's chosen from a finished
// Suggestion, so nobody moves for it.
import ./geometry { Span }
import ./meeting { Meeting }
import ./room { Chair }
import ./seating { Seating }
import ./sight { Scene, blocks, body, covers_a_hand, covers_any_of }
import ./suggestion {
  Suggestion, has_clear_sightlines, keeps_every_rule, lets_her_be_seen,
  shows_all_of_each_interpreter,
}

part proofs/spare

pub fn spare_chair(found: Suggestion) -> Chair? {
  claim if result is some(spare) {
    found.scene.room.chairs.has(spare) and can_be_spared(found, spare)
  }

  // There's a spare if any chair can be spared, and none of those is to be preferred.
  claim every other in found.scene.room.chairs {
    if can_be_spared(found, other) {
      result is some(spare) and not is_preferred(found.scene.room.screen, other, spare)
    }
  }

  // If the guest does come, and everyone else stays put, the meeting still keeps every rule.
  claim every larger: Scene {
    every joined: Seating {
      if result is some(spare) and adds_a_guest(found, spare, larger, joined) {
        keeps_every_rule(larger, joined)
      }
    }
  }

  prove every chair: Chair {
    every larger: Scene {
      every joined: Seating {
        if found.scene.room.chairs.has(chair)
            and can_be_spared(found, chair)
            and adds_a_guest(found, chair, larger, joined) {
          keeps_every_rule(larger, joined)
        }
      }
    }
  } by {
    a_guest_breaks_no_rule(found, chair, larger, joined)
  }

  plan = found.scene.room
  plan.chairs
    .filter(chair => is_out_of_the_way(found, chair))
    .min_by(chair => (-remoteness(plan.screen, chair), chair.number))
}

// Some chairs are empty just because whoever sat there would spoil a view.
fn is_out_of_the_way(found: Suggestion, chair: Chair) -> Bool {
  claim result == can_be_spared(found, chair)

  proof only_the_guest_matters(found, chair)
  (scene, seated) = (found.scene, found.seating)
  (her, guest) = (seated.viewer, body(chair))

  if chair.at == her.at or seated.others().any(it => it.at == chair.at) { return false }
  if seated.subjects(scene).any(it => blocks(guest, her.at, it.span(scene))) { return false }
  if seated.interpreters.any(it => covers_a_hand(guest, her.at, it)) { return false }
  not seated.interpreters.any(it => scene.hides_her(chair, her, it))
}

// The square of the distance from the screen's middle. That can fall between two centimeters, so
// this is in halves of one, which keeps ties exact.
fn remoteness(screen: Span, chair: Chair) -> Int {
  east = 2 * chair.at.x - screen.from.x - screen.to.x
  south = 2 * chair.at.y - screen.from.y - screen.to.y
  east * east + south * south
}

// The promises are spelled out afresh below, so that a slip in the code can't also change them.

// No attendee has the chair, and rules 1 and 7 hold with a listener in it. The other listeners are
// left out, since a Suggestion already has them out of the way.
spec fn can_be_spared(found: Suggestion, chair: Chair) -> Bool {
  opaque

  (scene, seated) = (found.scene, found.seating)
  visited = Seating { ..seated, listeners: [chair] }

  (every taken in [seated.viewer] + seated.speakers + seated.listeners + seated.interpreters {
    taken.at != chair.at
  })
    and has_clear_sightlines(scene, visited)
    and shows_all_of_each_interpreter(scene, visited)
    and lets_her_be_seen(scene, visited)
}

// The chair is farther from the screen's middle than the other, or as far with a lower number.
spec fn is_preferred(screen: Span, chair: Chair, other: Chair) -> Bool {
  (x, y) = (screen.from.x + screen.to.x, screen.from.y + screen.to.y)
  (a, b) = (x - 2 * chair.at.x, y - 2 * chair.at.y)
  (c, d) = (x - 2 * other.at.x, y - 2 * other.at.y)
  a * a + b * b > c * c + d * d or (a * a + b * b == c * c + d * d and chair.number < other.number)
}

// The same meeting and seating, with one more listener in this chair.
spec fn adds_a_guest(found: Suggestion, chair: Chair, larger: Scene, joined: Seating) -> Bool {
  (scene, seated, heads) = (found.scene, found.seating, larger.meeting.head_count)

  heads == scene.meeting.head_count + 1
    and larger == Scene { ..scene, meeting: Meeting { ..scene.meeting, head_count: heads } }
    and joined == Seating { ..seated, listeners: joined.listeners }
    and joined.listeners == seated.listeners + [chair]
}
