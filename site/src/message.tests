import ./briefing { allocations }
import ./building { rooms }
import ./finder { judge }
import ./meeting { Meeting, Needs }
import ./room { Chair }
import ./samples { all_day, corner_room, discussion, interpreted }

test "the message asks for each blind that has to be closed, and no other" {
  found = judge(corner_room(true), all_day).suggestion() else panic("the room works")
  expect message(found, "Monday").lines()[2..] == [
    "- I'll sit in chair 1.",
    "- Anyone who will speak should take chair 2 or 3.",
    "- Please close the east and south blinds.",
  ]
}

fn numbers_in(text: Str) -> List<Int> {
  text.replace(",", "").replace(".", "").words().list().filter_map(word => word.to_int())
}

fn sorted_numbers(chairs: [Chair]) -> List<Int> { chairs.map(chair => chair.number).sorted() }

// Whoever follows the message or the notes has to end up in the seating that was checked.
fn expect_it_reads_back(found: Suggestion) {
  seated = found.seating
  spare = found.scene.room.chairs.filter(chair => spare_chair(found) == chair)
  taken = [seated.viewer] + seated.interpreters + seated.speakers + seated.listeners + spare
  lines = message(found, "Monday").lines()
  notes = allocations(found)

  parts: List<(Text, Text, List<Chair>)> = [
    ("- I'll sit", "You", [seated.viewer]),
    (
      "- The interpreter",
      if seated.interpreters.size == 2 { "Interpreters" } else { "Interpreter" },
      seated.interpreters,
    ),
    ("- Anyone who will speak", "Speakers", seated.speakers),
    ("- Anyone else", "Listeners", seated.listeners),
    ("- If one more person", "Spare", spare),
    (
      "- Please leave",
      "Leave empty",
      found.scene.room.chairs.filter(chair => not taken.has(chair)),
    ),
  ]

  for (opening, who, chairs) in parts {
    expect lines.filter(line => line.starts_with(opening)).flat_map(line => numbers_in(line))
      == sorted_numbers(chairs)
    expect notes.filter(note => note.who == who).flat_map(note => numbers_in(note.chairs))
      == sorted_numbers(chairs)
  }
}

test "the message and the notes give every chair its part, for meetings of each size" {
  var read_back = 0
  for (has_interpreter, has_two_interpreters) in [(false, false), (true, false), (true, true)] {
    for head_count in 2..=10 {
      for speakers in [1, max(head_count - 2, 1), head_count - 1] {
        needs = Needs { ..interpreted, has_interpreter, angle: :deg_110 }
        asked = Meeting { ..discussion(head_count, needs: needs), speakers, has_two_interpreters }
        for plan in rooms.filter(it => it.name is "Birch" | "Elder") {
          found = judge(plan, asked).suggestion() else continue
          expect_it_reads_back(found)
          read_back += 1
        }
      }
    }
  }

  expect read_back > 50
}
