import ./finder { judge }
import ./samples { all_day, corner_room }
import ./trial { Trial, show }

test "the verdicts name the blinds that are closed, and not all that have the sun" {
  finding = judge(corner_room(true), all_day)
  expect summary(finding) == "Close the east and south blinds, then take chair 1."

  viewer = finding.scene.room.chairs[0]
  tried: List<List<Wall>> = [[:south, :east], [:west, :south, :east], [:east]]
  expect tried.map(closed_blinds => trial_verdict(show(finding, Trial { viewer, closed_blinds })))
    == [
      "Chair 1 works, with the east and south blinds closed.",
      "Chair 1 works, with the east, south and west blinds closed.",
      "Chair 1 doesn't work, however the others sit.",
    ]
}
