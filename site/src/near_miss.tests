import ./building { rooms }
import ./meeting { Meeting }
import ./samples { discussion }

test "an attempt seats everyone, even in a full room" {
  for plan in rooms {
    head_count = min(plan.chairs.size - 1, meeting.most_people)
    for speakers in [1, head_count - 1] {
      scene = Scene { room: plan, meeting: Meeting { ..discussion(head_count), speakers } }
      expect near_miss(scene).seats_everyone(scene)
      for viewer in plan.chairs {
        tried = near_miss_from(scene, viewer)
        expect tried.viewer == viewer and tried.seats_everyone(scene)
      }
    }
  }
}

test "a chair that only needs a blind is blamed for nothing but the window" {
  birch = rooms[1]
  scene = Scene { room: birch, meeting: discussion(10) }
  faults = near_miss_from(scene, birch.chairs[5]).faults(scene)
  expect not faults.is_empty() and faults.all(fault => fault.trouble == :backlit(:east))
}
