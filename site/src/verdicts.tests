import random
import ./building { rooms }
import ./finder { judge }
import ./meeting { Meeting, Needs }
import ./models { quoted, turn_in }
import ./room { Room, Wall, Window }
import ./samples {
  all_day, any_meeting, corner_room, discussion, facing_north, facing_south, hall, signing,
}
import ./suggestion { Suggestion }
import ./trial { Trial, show }

test "the verdicts name the blinds that are closed, and not all that have the sun" {
  finding = judge(corner_room(true), all_day)
  expect summary(finding) == "Close the east and south blinds, then take chair 1."

  viewer = finding.scene.room.chairs[0]
  tried: List<List<Wall>> = [[:south, :east], [:west, :south, :east], [:east]]
  trials =
    tried.map(closed => Trial { viewer, switches: Map.of(Wall.all, it => (it, closed.has(it))) })
  expect trials.map(it => trial_verdict(show(finding, it))) == [
    "Chair 1 works, with the east and south blinds closed.",
    "Chair 1 works, with the east, south and west blinds closed.",
    "Chair 1 doesn't work, however the others sit.",
  ]
}

fn works(plan: Room, asked: Meeting) -> Bool { judge(plan, asked).verdict is :works(_) }

fn with_blinds_fitted(plan: Room, walls: [Wall]) -> Room {
  windows = plan.windows.map(it => Window { ..it, has_blind: it.has_blind or walls.has(it.wall) })
  Room { ..plan, windows }
}

// The reasons that would each be enough to mend, for the room to work.
fn reasons_worth_mending(plan: Room, asked: Meeting) -> List<Text> {
  var reasons = List<Text>()
  if works(plan, Meeting { ..asked, needs: Needs { ..asked.needs, angle: :deg_110 } }) {
    reasons.push("your viewing angle is too narrow")
  }

  if works(plan, Meeting { ..asked, needs: Needs { ..asked.needs, reach: 800 } }) {
    reasons.push("the distances are too long")
  }

  if works(Room { ..plan, pillars: [] }, asked) { reasons.push("a pillar gets in the way") }
  if works(Room { ..plan, shadows: [] }, asked) { reasons.push("a corner is too dark") }

  // Where it takes blinds on two walls, either may be named.
  bare = plan.windows.filter(window => not window.has_blind).map(window => window.wall)
  var walls = bare.filter(wall => works(with_blinds_fitted(plan, [wall]), asked))
  if walls.is_empty() and works(with_blinds_fitted(plan, bare), asked) { walls = bare }
  reasons + walls.map(wall => "the {wall.name} window has no blind")
}

test "if mending one thing would make a room work, the reason that she's given is such a thing" {
  set_time_limit(120s)
  var dice = random.new(1), given = Set<Text>()
  for _ in 0..300 {
    asked = any_meeting(edit dice)
    for plan in rooms {
      finding = judge(plan, asked)
      if finding.verdict is not :no_clear_seat(_) { continue }
      fair = reasons_worth_mending(plan, asked).map(reason => "It's free, but {reason}.")
      if fair.is_empty() { continue }
      expect fair.has(summary(finding))
      given.add(summary(finding))
    }
  }

  // The angle, the distances, a pillar and each of Fern's three windows all come up.
  expect given.size >= 6
}

test "a room is blamed on the interpreter's view where someone has to cover her" {
  // Only the first chair faces the screen. The third is too near it for an interpreter, and is
  // clear of her view of the second, but not of the view back.
  plan = hall([facing_north(400, 500), facing_south(200, 200), facing_south(325, 445)])
  asked = discussion(2, needs: signing)
  expect summary(judge(plan, asked)) == "It's free, but the interpreter can't see you."
  expect works(plan, discussion(2))
}

// Returns whether the turn is long.
fn expect_turn_is_told(text: Str, found: Suggestion) -> Bool {
  turn = turn_in(found.scene, found.seating)
  if turn > 60.0 {
    expect text.ends_with(". You'd sit turned {quoted(turn)}.")
  } else {
    expect not text.contains("turn")
  }

  turn > 60.0
}

test "she's told of each long turn, rounded up, and of no other" {
  set_time_limit(120s)
  var dice = random.new(1), told = Set<Text>()
  for _ in 0..200 {
    asked = any_meeting(edit dice)
    for plan in rooms {
      finding = judge(plan, asked)
      best = finding.suggestion() else continue
      if expect_turn_is_told(summary(finding), best) {
        told.add(if best.scene.closed_blinds.is_empty() { "ready" } else { "with a blind" })
      }

      for viewer in plan.chairs {
        shown = show(finding, Trial { viewer })
        if shown.outcome is :clear(found) {
          if expect_turn_is_told(trial_verdict(shown), found) { told.add("tried") }
        } else {
          expect not trial_verdict(shown).contains("turn")
        }
      }
    }
  }

  expect told.size == 3
}
