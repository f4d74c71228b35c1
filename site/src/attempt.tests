import random
import ./building { rooms }
import ./finder { can_sit_in, judge }
import ./geometry { Angle }
import ./meeting { Meeting, Needs }
import ./problems { main_obstacle, problems }
import ./room { Wall }
import ./samples {
  any_meeting, disc, discussion, east_window, facing_north, facing_south, hall, interpreted, pair,
  room_named,
}
import ./suggestion { Suggestion }
import ./trial { Showing, Trial, show }

test "an attempt seats everyone, even in a full room" {
  interpreters = each(1, 2)
  for plan in rooms {
    head_count = min(plan.chairs.size - interpreters, meeting.most_people)
    asked = Meeting { ..discussion(head_count), has_two_interpreters: interpreters == 2 }
    for speakers in [1, head_count - 1] {
      scene = Scene { room: plan, meeting: Meeting { ..asked, speakers } }
      expect attempt(scene, plan.chairs).seats_everyone(scene)
      for viewer in plan.chairs {
        tried = attempt(scene, [viewer])
        expect tried.viewer == viewer and tried.seats_everyone(scene)
      }
    }
  }
}

test "a chair that only needs a blind is blamed for nothing but the window" {
  birch = room_named("Birch")
  scene = Scene { room: birch, meeting: discussion(10) }
  faults = attempt(scene, [birch.chairs[5]]).faults(scene)
  expect not faults.is_empty() and faults.all(fault => fault.trouble == :backlit(:east))
}

test "a chair that a wider angle or a longer distance would mend has just one thing wrong" {
  var mended = 0
  for plan in rooms {
    for head_count in 2..min(plan.chairs.size, 9) {
      tight = Needs { ..interpreted, angle: :deg_40, reach: 350 }
      scene = Scene { room: plan, meeting: discussion(head_count, needs: tight) }
      for needs in [Needs { ..tight, angle: :deg_110 }, Needs { ..tight, reach: 800 }] {
        easier = Scene { room: plan, meeting: discussion(head_count, needs: needs) }
        for viewer in plan.chairs {
          if seating_from(scene, viewer) is not none { continue }
          if seating_from(easier, viewer) is none { continue }
          expect problems(scene, attempt(scene, [viewer])).size == 1
          mended += 1
        }
      }
    }
  }

  expect mended > 50
}

test "of several obstacles that would each be enough to mend, the first in order is blamed" {
  // She needs one speaker. One chair is too far off, one is in the dark, one is behind a pillar and
  // one is in front of the window. They're offered in turn, so each has to displace those before.
  plan = Room {
    ..hall([]),
    windows: [east_window(false)],
    pillars: [disc(300, 500, 20)],
    shadows: [disc(200, 300, 50)],
  }

  var chairs: List<Chair> = [facing_north(400, 500)]
  for (chair, reason) in [
    (facing_south(700, 20), "the distances are too long"),
    (facing_south(200, 300), "a corner is too dark"),
    (facing_south(200, 500), "a pillar gets in the way"),
    (facing_south(600, 400), "the east window has no blind"),
  ] {
    chairs.push(chair)
    scene = Scene { room: Room { ..plan, chairs: hall(chairs).chairs }, meeting: pair }
    expect main_obstacle(scene, attempt(scene, scene.room.chairs[..1])) == reason
  }
}

fn at_step(scene: Scene, angle: Angle) -> Scene {
  Scene {
    ..scene,
    meeting: Meeting { ..scene.meeting, needs: Needs { ..scene.meeting.needs, angle } },
  }
}

// The lowest step of the slider at which she could have one of these chairs, if what's shown is an
// attempt with only her angle wrong. It has to work at that step.
fn expect_lowest_step(shown: Showing, viewers: [Chair]) -> Angle? {
  :flawed(tried) = shown.outcome else return none
  [only] = problems(shown.scene, tried) else return none
  if not only.heading.starts_with("Wider than") { return none }
  lowest = try Angle.all.first_where(
    angle => viewers.any(viewer => can_sit_in(at_step(shown.scene, angle), viewer))
  )

  expect Suggestion.of(at_step(shown.scene, lowest), tried) is not none
  lowest
}

test "an attempt that's blamed on her angle alone works at the lowest step that would do" {
  set_time_limit(120s)
  var dice = random.new(1), in_rooms = Set<Angle>(), from_chairs = Set<Angle>()
  for _ in 0..150 {
    var asked = any_meeting(edit dice)
    asked.needs.angle = Angle.all[dice.below(4)]
    for plan in rooms {
      finding = judge(plan, asked)
      if expect_lowest_step(show(finding, none), plan.chairs) is some(step) { in_rooms.add(step) }

      switches = Map.of(Wall.all, wall => (wall, dice.below(2) == 0))
      for viewer in plan.chairs {
        shown = show(finding, Trial { viewer, switches })
        if expect_lowest_step(shown, [viewer]) is some(step) { from_chairs.add(step) }
      }
    }
  }

  // Every step but the first comes up from some chair.
  expect in_rooms.size >= 5 and from_chairs.size == Angle.all.size - 1
}
