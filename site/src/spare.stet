// A chair for someone who wasn't counted, and comes just to listen. It's chosen from a finished
// Suggestion, so nobody moves for it.
import ./geometry { Span }
import ./room { Chair }
import ./seating { Seating }
import ./sight { Scene, blocks, body, covers_a_hand, covers_any_of }
import ./suggestion { Suggestion }

pub fn spare_chair(found: Suggestion) -> Chair? {
  plan = found.scene.room
  plan.chairs
    .filter(chair => is_out_of_the_way(found.scene, found.seating, chair))
    .min_by(chair => (-remoteness(plan.screen, chair), chair.number))
}

// Some chairs are empty just because whoever sat there would spoil a view.
fn is_out_of_the_way(scene: Scene, seated: Seating, chair: Chair) -> Bool {
  (her, guest) = (seated.viewer, body(chair))

  if chair.at == her.at or seated.others().any(it => it.at == chair.at) { return false }
  if seated.subjects(scene).any(it => blocks(guest, her.at, it.span(scene))) { return false }
  if seated.interpreters.any(it => covers_a_hand(guest, her.at, it)) { return false }
  not (scene.meeting.needs.signs
    and seated.interpreters.any(it => covers_any_of(guest, it.at, her)))
}

// The square of the distance from the screen's middle. That can fall between two centimeters, so
// this is in halves of one, which keeps ties exact.
fn remoteness(screen: Span, chair: Chair) -> Int {
  east = 2 * chair.at.x - screen.from.x - screen.to.x
  south = 2 * chair.at.y - screen.from.y - screen.to.y
  east * east + south * south
}
