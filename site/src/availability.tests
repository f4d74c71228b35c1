import random
import ./building { rooms }
import ./finder { judge }
import ./samples { any_meeting }

test "the nearest time may need a blind, and a tie goes to the later one" {
  slots = [
    Slot { start: 480, standing: :ready },
    Slot { start: 510, standing: :unsuitable },
    Slot { start: 540, standing: :booked },
    Slot { start: 600, standing: :with_blinds },
  ]
  expect nearest_working(slots, 510) == 480
  expect nearest_working(slots, 540) == 600
  expect nearest_working(slots[1..3], 540) is none
}

test "each mark on the strip is what the shortlist would say at that time" {
  var dice = random.new(1), seen = Set<Standing>()
  for _ in 0..20 {
    asked = Meeting { ..any_meeting(edit dice), day: :monday }
    for plan in rooms {
      for slot in day_in(plan, asked) {
        period = Period { start: slot.start, end: slot.start + 120 }
        finding = judge(plan, Meeting { ..asked, period })
        seen.add(slot.standing)
        expect slot.standing == match finding.verdict {
          :works(_) if finding.scene.closed_blinds.is_empty() => Standing.ready
          :works(_) => :with_blinds
          :booked(_) => :booked
          :too_small | :no_clear_seat(_) => :unsuitable
        }
      }
    }
  }

  expect seen.size == 4
}
