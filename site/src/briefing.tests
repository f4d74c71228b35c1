import random
import ./building { rooms }
import ./finder { judge }
import ./samples { any_meeting, sees_to_either_side }
import ./search { seating_from }

test "she's warned of a hidden hand, and is suggested such a chair only if there's no better" {
  set_time_limit(120s)
  var dice = random.new(1), warned = 0
  for _ in 0..1000 {
    asked = any_meeting(edit dice)
    if not asked.needs.has_interpreter { continue }
    for plan in rooms {
      best = judge(plan, asked).suggestion() else continue
      for seated in plan.chairs.filter_map(viewer => seating_from(best.scene, viewer)) {
        found = Suggestion.of(best.scene, seated) else panic("the search's seatings keep the rules")
        is_warned =
          assurances(found)[0].text.ends_with("One of the interpreter's hands may be hidden.")
        if not sees_to_either_side(plan, seated, 19.5) { expect is_warned }
        if sees_to_either_side(plan, seated, 21.0) {
          expect not is_warned and sees_to_either_side(plan, best.seating, 19.5)
        }

        if is_warned { warned += 1 }
      }
    }
  }

  expect warned > 5
}
