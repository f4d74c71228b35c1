import ./building { rooms }
import ./room { Room }
import ./samples { discussion }
import ./sight { Team }

// No interpreter, each one, and each pair, from these chairs.
fn teams_from(chairs: [Chair]) -> List<Team> {
  var teams: List<Team> = [[]]
  for i, first in chairs {
    teams.push([first])
    for second in chairs[..i] { teams.push([first, second]) }
  }

  teams
}

// From the nearest edge of the area to the middle of the chair.
fn gap(area: Area, chair: Chair) -> F64 {
  across = (area.x - F64(chair.at.x)).abs() - area.width / 2.0
  down = (area.y - F64(chair.at.y)).abs() - area.height / 2.0
  max(across, 0.0).hypot(max(down, 0.0))
}

fn expect_a_clear_mark(scene: Scene, seated: Seating, spare: Chair) {
  names = chair_labels(scene, seated, spare)
  others = chair_labels(scene, seated, none)
  expect names[..others.size] == others and names.size == others.size + 1

  mark = names[others.size].area()
  expect not others.any(name => name.area().overlaps(mark))
  expect scene.room.chairs.all(chair => gap(mark, chair) >= 20.0)
  expect scene.room.chairs.min_by(chair => gap(mark, chair)) == spare
}

test "wherever she and the interpreters sit, the spare's name is clear, and nearest its own chair" {
  set_time_limit(120s)
  plan = rooms[each(0..rooms.size)]
  scene = Scene { room: plan, meeting: discussion(2) }
  for viewer in plan.chairs {
    for interpreters in teams_from(plan.chairs.filter(it => it != viewer)) {
      seated = Seating { viewer, interpreters, speakers: [], listeners: [] }
      for spare in plan.chairs.filter(it => seated.role_in(it) is none) {
        expect_a_clear_mark(scene, seated, spare)
      }
    }
  }
}
