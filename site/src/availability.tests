test "the nearest time may need a blind, and a tie goes to the later one" {
  slots = [
    Slot { start: 480, standing: :ready },
    Slot { start: 510, standing: :unsuitable },
    Slot { start: 540, standing: :booked },
    Slot { start: 600, standing: :with_blinds },
  ]
  expect nearest_working(slots, 510) == 480
  expect nearest_working(slots, 540) == 600
  expect nearest_working(slots[1..3], 540) is none
}
