// The finder passes over no room that could work.
part of finder

pub proof fn it_is_large_enough(room: Room, meeting: Meeting, blinds: List<Wall>) {
  require works_with(room, meeting, blinds)
  claim room.chairs.size >= meeting.chairs_needed()

  spec scene = Scene { room, meeting, closed_blinds: blinds }
  prove every seating: Seating {
    if keeps_every_rule(scene, seating) { room.chairs.size >= meeting.chairs_needed() }
  } by {
    has_enough_chairs(scene, seating)
  }
}

// If some blinds make the room work, so do the useful ones among them.
proof fn some_way_will_do(
  room: Room,
  meeting: Meeting,
  blinds: List<Wall>,
  useful: [Wall],
  ways: [List<Wall>],
) {
  require works_with(room, meeting, blinds), useful.all_distinct(wall => wall)
  require every window in room.windows {
    if window.has_blind and window.is_sunny(meeting.period) { useful.has(window.wall) }
  }

  require any way in ways { way == useful.filter(wall => blinds.has(wall)) }
  claim any way in ways { way.size <= blinds.size and works_with(room, meeting, way) }

  spec scene = Scene { room, meeting, closed_blinds: blinds }
  if ways.first_where(it => it == useful.filter(wall => blinds.has(wall))) is some(way) {
    spec fewer = Scene { room, meeting, closed_blinds: way }
    pigeonhole(way, wall => wall, blinds)
    prove every seating: Seating {
      if keeps_every_rule(scene, seating) { keeps_every_rule(fewer, seating) }
    } by {
      only_sunny_blinds_matter(scene, fewer, seating)
    }
  }
}
