import ./room { Room }
import ./samples { disc, discussion, east_window, facing_north, facing_south, hall }

test "problems are grouped by kind, with the commonest first" {
  chairs = [
    facing_north(400, 500),
    facing_south(700, 400),
    facing_south(300, 400),
    facing_south(200, 300),
    facing_south(100, 200),
  ]
  plan = Room { ..hall(chairs), windows: [east_window(false)], pillars: [disc(400, 100, 20)] }
  scene = Scene { room: plan, meeting: discussion(4) }
  seated = Seating {
    viewer: plan.chairs[0],
    interpreter: plan.chairs[1],
    speakers: [plan.chairs[4], plan.chairs[2], plan.chairs[3]],
    listeners: [],
  }

  // The interpreter reaches 76.0° to her right, and the screen reaches 11.3° to her left.
  expect problems(scene, seated).map(it => "{it.heading}: {it.detail}") == [
    "Behind someone: the speakers in chairs 4 and 5",
    "Against the bright east window: the interpreter",
    "Behind a pillar: the presentation",
    "Wider than your 60°: it takes 88° to see the interpreter and the presentation",
  ]
  expect main_obstacle(scene, seated) == "people get in the way"
}
