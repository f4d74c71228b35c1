import ./building { rooms }
import ./meeting { Meeting, Needs }
import ./problems { problems }
import ./samples { discussion, signing }

test "an attempt seats everyone, even in a full room" {
  interpreters = each(1, 2)
  for plan in rooms {
    head_count = min(plan.chairs.size - interpreters, meeting.most_people)
    asked = Meeting { ..discussion(head_count), has_two_interpreters: interpreters == 2 }
    for speakers in [1, head_count - 1] {
      scene = Scene { room: plan, meeting: Meeting { ..asked, speakers } }
      expect near_miss(scene).seats_everyone(scene)
      for viewer in plan.chairs {
        tried = near_miss_from(scene, viewer)
        expect tried.viewer == viewer and tried.seats_everyone(scene)
      }
    }
  }
}

test "a chair that only needs a blind is blamed for nothing but the window" {
  birch = rooms[1]
  scene = Scene { room: birch, meeting: discussion(10) }
  faults = near_miss_from(scene, birch.chairs[5]).faults(scene)
  expect not faults.is_empty() and faults.all(fault => fault.trouble == :backlit(:east))
}

test "a chair that a wider angle or a longer distance would mend has just one thing wrong" {
  var mended = 0
  for plan in rooms {
    for head_count in 2..min(plan.chairs.size, 9) {
      tight = Needs { ..signing, angle: :deg_40, reach: 350 }
      scene = Scene { room: plan, meeting: discussion(head_count, needs: tight) }
      for needs in [Needs { ..tight, angle: :deg_110 }, Needs { ..tight, reach: 800 }] {
        easier = Scene { room: plan, meeting: discussion(head_count, needs: needs) }
        for viewer in plan.chairs {
          if seating_from(scene, viewer) is not none { continue }
          if seating_from(easier, viewer) is none { continue }
          expect problems(scene, near_miss_from(scene, viewer)).size == 1
          mended += 1
        }
      }
    }
  }

  expect mended > 50
}
