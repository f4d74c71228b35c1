import ./samples { at, discussion, facing_north, facing_south, hall }

const northward = Camera { eye: Point { x: 400, y: 400 }, heading: 0.0, field: 180.0 }

test "left is left, and the middle of the picture is straight ahead" {
  expect [270.0, 0.0, 45.0].map(it => northward.x_of(it)) == [0.0, 450.0, 675.0]
}

test "a wall is drawn where its ends are, and not at all if it's behind her" {
  // Its ends are 45° to each side and 566 cm away, where 120 cm is 60.8 units of the picture.
  ahead = northward.panel(Span { from: at(0, 0), to: at(800, 0) }, 0.0, eye_level)
  expect ahead.starts_with("M225.0 115.0 ") and ahead.contains(" 675.0 115.0 675.0 175.8 ")
  expect northward.panel(Span { from: at(800, 800), to: at(0, 800) }, 0.0, eye_level) == ""
}

test "a wall that's just behind her shows at both edges of a wide picture" {
  wide = Camera { ..northward, field: 300.0 }
  expect wide.panel(Span { from: at(800, 800), to: at(0, 800) }, 0.0, 100.0).split('M').list().size
    == 3
}

test "the picture takes in all that she needs" {
  seated = Seating {
    viewer: facing_north(400, 500),
    interpreters: [facing_south(600, 300)],
    speakers: [facing_north(300, 500)],
    listeners: [],
  }

  framed = Camera.framing(Scene { room: hall([]), meeting: discussion(2) }, seated)
  expect framed.heading.is_near(-22.5, 1e-9) and framed.field.is_near(179.0, 1e-9)
}
