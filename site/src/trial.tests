import random
import ./building { rooms }
import ./finder { judge }
import ./meeting { Meeting, Needs }
import ./models { is_seen_across, sees_to_either_side }
import ./room { Room }
import ./samples {
  all_day, any_meeting, corner_room, facing_north, facing_south, hall, pair, sunlit,
}

fn trying(finding: Finding, number: Int, switched: List<(Wall, Bool)> = []) -> Showing {
  viewer = finding.scene.room.chairs[number - 1]
  show(finding, Trial { viewer, switches: Map.of_pairs(switched) })
}

test "a chair with its back to the screen works just when the screen isn't in use" {
  plan = hall([facing_north(400, 500), facing_south(250, 200)])
  for (has_presentation, has_captions) in [(false, false), (true, false), (false, true)] {
    asked = Meeting { ..pair, has_presentation, needs: Needs { ..pair.needs, has_captions } }
    shown = trying(judge(plan, asked), 2)
    works = not has_presentation and not has_captions
    expect shown.is_trial and shown.scene.meeting == asked
    expect (shown.outcome is :clear(_)) == works
    expect shown.clear_chairs().map(chair => chair.number) == if works { [1, 2] } else { [1] }
  }
}

test "a blind that she closed is left open once the sun is off it" {
  finding = judge(sunlit, pair)
  expect trying(finding, 1, switched: [(:west, true), (:east, true)]).scene.closed_blinds
    == [Wall.east]
  expect trying(finding, 1, switched: [(:west, true), (:east, false)]).outcome is :flawed(_)
}

test "moving one blind leaves her chair and the other blinds as they were" {
  finding = judge(corner_room(true), all_day)
  var shown = show(finding, none)
  steps: List<(Wall, Bool, List<Wall>)> = [
    (:west, true, [:east, :south, :west]),
    (:east, false, [:south, :west]),
    (:west, false, [:south]),
    (:east, true, [:east, :south]),
  ]

  for (wall, is_closed, closed_blinds) in steps {
    shown = show(finding, shown.with_blind(wall, is_closed))
    expect shown.scene.closed_blinds == closed_blinds and shown.seating()?.viewer.number == 1
  }
}

test "no chair that works hides a hand, and an attempt owns up to one just when it does" {
  set_time_limit(120s)
  var dice = random.new(1), hidden = 0
  for _ in 0..300 {
    asked = any_meeting(edit dice)
    if not asked.needs.has_interpreter { continue }
    for plan in rooms {
      finding = judge(plan, asked)
      for chair in plan.chairs {
        shown = trying(finding, chair.number)
        seated = shown.seating() else continue
        if shown.outcome is :clear(_) { expect sees_to_either_side(plan, seated, 20.0) }

        // A hidden face is reported as that. A view that just grazes someone may go either way.
        for signer in seated.interpreters {
          troubles = seated.faults(shown.scene)
            .filter(it => it.subject == :interpreter(signer))
            .map(it => it.trouble)
          if troubles is [:behind_person | :behind_pillar] { continue }
          is_told = troubles is [:hand_behind_person | :hand_behind_pillar]
          if not is_seen_across(plan, seated, chair, signer, 20.0) { expect is_told }
          if is_seen_across(plan, seated, chair, signer, 21.0) { expect not is_told }
          if is_told { hidden += 1 }
        }
      }
    }
  }

  expect hidden > 5
}

test "while she signs, no chair that works has her covered, and an attempt owns up to it" {
  set_time_limit(120s)
  var dice = random.new(2), covered = 0
  for _ in 0..100 {
    var asked = any_meeting(edit dice)
    asked.needs = Needs { ..asked.needs, has_interpreter: true, signs: true }
    for plan in rooms {
      finding = judge(plan, asked)
      for her in plan.chairs {
        shown = trying(finding, her.number)
        seated = shown.seating() else continue
        for watcher in seated.interpreters {
          is_told = seated.hindrance_to(shown.scene, watcher) is some(:person | :pillar)
          if not [0.0, 10.0, 20.0].all(it => is_seen_across(plan, seated, watcher, her, it)) {
            expect is_told and shown.outcome is :flawed(_)
            covered += 1
          }
        }
      }
    }
  }

  expect covered > 50
}
