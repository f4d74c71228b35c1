fn fan_of(outlines: List<List<(Int, Int)>>) -> Fan {
  Fan {
    eye: Point { x: 500, y: 500 },
    outlines: outlines.map(outline => outline.map(((x, y)) => Point { x: 500 + x, y: 500 + y })),
  }
}

fn figures(fan: Fan) -> List<Text> { [fan.width(), fan.spread()].map(it => it.to_fixed(6)) }

test "under 180°, the width and the spread agree, and the middle is halfway across" {
  // One thing runs from 45° left of north to north, and the other is due east.
  fan = fan_of([[(-100, -100), (0, -100)], [(100, 0)]])
  expect figures(fan) == ["135.000000", "135.000000"]
  expect fan.middle()?.to_fixed(6) == "22.500000"
}

test "past 180°, only the width takes in all of it" {
  // One thing runs from 45° left of north to 45° right, and the others are 135° to each side.
  fan = fan_of([[(-100, -100), (100, -100)], [(100, 100)], [(-100, 100)]])
  expect figures(fan) == ["270.000000", "180.000000"]
}

test "an empty fan fits any angle, and has no width and no middle" {
  fan = fan_of([])
  expect fan.fits(:deg_30) and figures(fan) == ["0.000000", "0.000000"] and fan.middle() is none
}
