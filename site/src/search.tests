import random
import ./attempt { attempt }
import ./geometry { Angle, Arrow }
import ./meeting { Meeting, Needs }
import ./models { all_that_work, effort_in, expect_best_of, sees_to_either_side, turn_in }
import ./room { Room }
import ./samples { disc, discussion, east_window, facing_north, facing_south, hall, pair, unaided }
import ./suggestion { Suggestion }

fn numbers(chairs: [Chair]) -> List<Int> { chairs.map(chair => chair.number) }

test "the nearest chair is left empty if it would hide two others" {
  layout = hall([
    facing_north(400, 500),
    facing_south(400, 420),
    facing_south(350, 200),
    facing_south(450, 200),
  ])
  meeting = Meeting { ..discussion(3, needs: unaided), has_presentation: false }

  found = seating_from(Scene { room: layout, meeting }, layout.chairs[0]) else panic("there is one")
  expect numbers(found.speakers) == [3, 4]
}

test "the interpreter gets the chair that's closest to the screen without hiding it" {
  layout = hall([
    facing_north(400, 500),
    facing_south(400, 200),
    facing_south(600, 250),
    facing_south(250, 200),
  ])
  found = seating_from(Scene { room: layout, meeting: discussion(2) }, layout.chairs[0])
    else panic("there is one")
  expect numbers(found.interpreters) == [4] and numbers(found.speakers) == [3]
}

test "a lone speaker sits ahead of her, and not at her elbow" {
  layout = hall([facing_north(400, 500), facing_north(480, 500), facing_south(250, 200)])
  found =
    seating_from(Scene { room: layout, meeting: pair }, layout.chairs[0]) else panic("there is one")
  expect numbers(found.speakers) == [3]
}

// Seven chairs face her from a small grid, so they're often in each other's way. A second
// interpreter brings an eighth, so that there are always enough.
fn crowded_scene(edit dice: random.Rng) -> Scene {
  var cells = List.filled_by(28, i => i)
  dice.shuffle(edit cells)
  has_two_interpreters = dice.below(3) == 0
  chairs = cells[..if has_two_interpreters { 8 } else { 7 }].map(
    cell => facing_south(190 + cell % 7 * 70, 200 + cell / 7 * 70)
  )
  speakers = 1 + dice.below(4)
  needs = Needs {
    has_interpreter: dice.below(2) == 0,
    has_captions: dice.below(4) == 0,
    angle: Angle.all[dice.below(Angle.all.size)],
    reach: 300 + dice.below(200),
    signs: dice.below(2) == 0,
  }

  Scene {
    room: Room {
      ..hall([facing_north(400, 500)] + chairs),
      pillars: [disc(100 + dice.below(600), 150 + dice.below(300), 15)],
      windows: if dice.below(3) == 0 { [east_window(true)] } else { [] },
    },
    meeting: Meeting {
      ..discussion(1 + speakers + dice.below(3), needs: needs),
      speakers,
      has_presentation: dice.below(2) == 0,
      has_two_interpreters,
    },
  }
}

test "the search finds a seating just when trying everything does" {
  set_time_limit(120s)
  var dice = random.new(1), successes = 0, pairs = 0
  for _ in 0..800 {
    scene = crowded_scene(edit dice)
    viewer = scene.room.chairs[0]
    found = seating_from(scene, viewer)
    expect (found is none) == all_that_work(scene, viewer).is_empty()
    if found is some(answer) {
      expect Suggestion.of(scene, answer) is not none
      successes += 1
      if answer.interpreters.size == 2 { pairs += 1 }
    }
  }

  // Both answers have to be common for the comparison to mean much.
  expect 160 < successes < 640 and pairs > 10
}

test "no seating that's found hides a hand, and the search gives up only if it has to" {
  set_time_limit(120s)
  var dice = random.new(2), close_calls = 0
  for _ in 0..12000 {
    scene = crowded_scene(edit dice)
    if not scene.meeting.needs.has_interpreter { continue }
    viewer = scene.room.chairs[0]
    if seating_from(scene, viewer) is some(found) {
      expect sees_to_either_side(scene.room, found, 19.5)
      continue
    }

    // Trying everything is slow, so it's kept for where an attempt hides a hand.
    faults = attempt(scene, [viewer]).faults(scene)
    if not faults.any(it => it.trouble is :hand_behind_person | :hand_behind_pillar) { continue }
    expect all_that_work(scene, viewer).is_empty()
    close_calls += 1
  }

  expect close_calls > 5
}

test "the best seating from a chair has a long turn only if trying everything finds no other" {
  set_time_limit(120s)
  var dice = random.new(3), avoided = 0, turned = 0
  for _ in 0..1500 {
    var scene = crowded_scene(edit dice)

    // Her chair faces from 45° to 72° east of the screen.
    scene.room.chairs[0].facing = Arrow { x: 100 + dice.below(200), y: -100 }
    viewer = scene.room.chairs[0]
    best = best_seating(scene, [viewer])
    usual = seating_from(scene, viewer)
    expect (best is none) == (usual is none)
    (some(found), some(first)) = (best, usual) else continue
    expect Suggestion.of(scene, found) is not none
    if turn_in(scene, found) > 60.0 {
      expect all_that_work(scene, viewer).all(it => turn_in(scene, it) > 60.0)
      turned += 1
    }

    // The seating changes for no other reason, unless it's to be easier.
    if turn_in(scene, first) > 60.0 and turn_in(scene, found) <= 60.0 {
      avoided += 1
    } else {
      expect found == first or effort_in(scene, found) < effort_in(scene, first)
    }
  }

  expect avoided > 10 and turned > 10
}

test "the best seating from a chair is the easiest that trying everything finds" {
  set_time_limit(120s)
  var dice = random.new(4), eased = Set<Int>()
  for _ in 0..600 {
    var scene = crowded_scene(edit dice)
    scene.room.chairs[0].facing = Arrow { x: dice.below(250), y: -100 }
    viewer = scene.room.chairs[0]
    found = best_seating(scene, [viewer]) else continue
    expect_best_of(scene, found, all_that_work(scene, viewer))
    if seating_from(scene, viewer) != found { eased.add(found.interpreters.size) }
  }

  // With each number of interpreters, the first seating that works isn't always the easiest.
  expect eased.size == 3
}
