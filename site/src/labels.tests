import ./building { rooms }
import ./room { Room }
import ./samples { discussion, signing }
import ./sight { Team }

// No interpreter, each one, and each pair in either order, from these chairs.
fn teams_from(chairs: [Chair]) -> List<Team> {
  var teams: List<Team> = [[]]
  for first in chairs {
    teams.push([first])
    for second in chairs.filter(it => it != first) { teams.push([first, second]) }
  }

  teams
}

// From the nearest edge of the area to the middle of the chair.
fn gap(area: Area, chair: Chair) -> F64 {
  across = (area.x - F64(chair.at.x)).abs() - area.width / 2.0
  down = (area.y - F64(chair.at.y)).abs() - area.height / 2.0
  max(across, 0.0).hypot(max(down, 0.0))
}

// The space that a name takes in a font that's this much of the widest.
fn in_font(name: Label, share: F64) -> Area {
  width = share * name.area().width
  Area { ..name.area(), x: name.x + (name.anchor.share_to_right - 0.5) * width, width }
}

// Each of these chairs is nearer to the name than any other is, to its edge and to its middle.
fn expect_it_names(plan: Room, name: Label, own: [Chair]) {
  for area in [in_font(name, 1.0), in_font(name, 0.7)] {
    for mark in [area, Area { ..area, width: 0.0, height: 0.0 }] {
      farthest = own.map(chair => gap(mark, chair)).max() else panic("a name has a chair")
      expect plan.chairs.count(chair => gap(mark, chair) <= farthest) == own.size
    }
  }
}

// A ring reaches 35.5 cm from the middle of its chair.
fn expect_it_is_clear(plan: Room, name: Label, others: [Label]) {
  area = name.area()
  expect plan.chairs.all(chair => gap(area, chair) >= 35.5)
  expect not others.any(other => other.area().overlaps(area))

  // "Pillar" and "Poorly lit" are written just below what they name.
  for (discs, width) in [(plan.pillars, 60.0), (plan.shadows, 110.0)] {
    for disc in discs {
      (x, y) = (F64(disc.center.x), F64(disc.center.y + disc.radius + 16))
      expect not area.overlaps(Area { x, y, width, height: 26.0 })
    }
  }
}

fn expect_clear_names(scene: Scene, seated: Seating) {
  names = chair_labels(scene, seated, none)
  var owners: List<List<Chair>> = [[seated.viewer]]
  if names.any(name => name.text == "Interpreters") {
    owners.push(seated.interpreters)
  } else {
    for chair in seated.interpreters { owners.push([chair]) }
  }

  expect names.size == owners.size
  for i, name in names {
    expect owners[i].all(chair => seated.role_in(chair) == name.role)
    expect_it_names(scene.room, name, owners[i])
    expect_it_is_clear(scene.room, name, names[..i])
  }
}

fn expect_a_clear_mark(scene: Scene, seated: Seating, spare: Chair) {
  names = chair_labels(scene, seated, spare)
  others = chair_labels(scene, seated, none)
  expect names[..others.size] == others and names.size == others.size + 1
  expect_it_names(scene.room, names[others.size], [spare])
  expect_it_is_clear(scene.room, names[others.size], others)
}

test "wherever she and the interpreters sit, their names are clear, and nearest their own chairs" {
  set_time_limit(120s)
  plan = rooms[each(0..rooms.size)]
  signed = Scene { room: plan, meeting: discussion(2, needs: signing) }
  for viewer in plan.chairs {
    for interpreters in teams_from(plan.chairs.filter(it => it != viewer)) {
      seated = Seating { viewer, interpreters, speakers: [], listeners: [] }
      expect_clear_names(Scene { ..signed, meeting: discussion(2) }, seated)

      // Someone in her own chair is sure to cover her, which gives her the longer name.
      covered = Seating { ..seated, listeners: [viewer] }
      expect interpreters.is_empty() or chair_labels(signed, covered, none)[0].text == "You, unseen"
      expect_clear_names(signed, covered)
    }
  }
}

test "wherever she and the interpreters sit, the spare's name is clear, and nearest its own chair" {
  set_time_limit(120s)
  plan = rooms[each(0..rooms.size)]
  scene = Scene { room: plan, meeting: discussion(2) }
  for viewer in plan.chairs {
    for interpreters in teams_from(plan.chairs.filter(it => it != viewer)) {
      seated = Seating { viewer, interpreters, speakers: [], listeners: [] }
      for spare in plan.chairs.filter(it => seated.role_in(it) is none) {
        expect_a_clear_mark(scene, seated, spare)
      }
    }
  }
}
