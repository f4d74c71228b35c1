// The made-up office: eight rooms, each with its own way of being awkward.
import ./furniture { arc, at, desk, disc, numbered, round_table, row, span }
import ./room { Room, Window }
import ./schedule { Booking, Period, Weekday }

pub const rooms: List<Room> = [
  alder(), birch(), cedar(), damson(), elder(), fern(), gorse(), hazel(),
]

const working_days: List<Weekday> = [:monday, :tuesday, :wednesday, :thursday, :friday]

// The times are written as they're said, so 930 is half past nine.
fn booking(title: Str, days: List<Weekday>, from: Int, to: Int) -> Booking {
  minutes = [from, to].map(time => time / 100 * 60 + time % 100)
  Booking { title, days, period: Period { start: minutes[0], end: minutes[1] } }
}

fn alder() -> Room {
  Room {
    name: "Alder",
    place: "First floor",
    layout: "Round table",
    width: 600,
    depth: 520,
    chairs: numbered(arc(8, at(300, 280), 145, 0, 315)),
    screen: span(at(225, 0), at(375, 0)),
    tables: [round_table(at(300, 280), 110)],
    windows: [Window { wall: :west, span: span(at(0, 420), at(0, 120)), has_blind: true }],
    diary: [
      booking("Stand-up", working_days, 900, 930),
      booking("Design review", [:monday, :thursday], 1300, 1430),
      booking("Interviews", [:tuesday], 1000, 1200),
    ],
  }
}

fn birch() -> Room {
  Room {
    name: "Birch",
    place: "Second floor",
    layout: "Horseshoe",
    width: 720,
    depth: 620,
    chairs: numbered(
      row(4, at(560, 180), at(560, 420), :west)
        + row(3, at(450, 530), at(270, 530), :north)
        + row(4, at(160, 420), at(160, 180), :east)
    ),
    screen: span(at(260, 0), at(460, 0)),
    caption_display: span(at(475, 0), at(595, 0)),
    tables: [desk(at(465, 140), 60, 295), desk(at(195, 435), 330, 60), desk(at(195, 140), 60, 295)],
    windows: [Window { wall: :east, span: span(at(720, 60), at(720, 560)), has_blind: true }],
    diary: [
      booking("Sprint planning", [:monday], 1400, 1600),
      booking("Client call", [:wednesday, :friday], 1100, 1200),
    ],
  }
}

fn cedar() -> Room {
  Room {
    name: "Cedar",
    place: "Third floor",
    layout: "Boardroom",
    width: 820,
    depth: 480,
    chairs: numbered(
      row(6, at(200, 130), at(600, 130), :south)
        + row(1, at(685, 240), at(685, 240), :west)
        + row(6, at(600, 350), at(200, 350), :north)
    ),
    screen: span(at(0, 330), at(0, 150)),
    tables: [desk(at(155, 165), 495, 150, rounding: 40)],
    windows: [Window { wall: :south, span: span(at(740, 480), at(100, 480)), has_blind: true }],
    diary: [
      booking("Leadership meeting", [:monday, :wednesday], 930, 1100),
      booking("Budget review", [:thursday], 1500, 1700),
    ],
  }
}

fn damson() -> Room {
  Room {
    name: "Damson",
    place: "Old wing",
    layout: "Circle with pillars",
    width: 700,
    depth: 620,
    chairs: numbered(arc(10, at(350, 345), 195, 45, 315)),
    screen: span(at(250, 0), at(450, 0)),
    pillars: [disc(at(285, 150), 24), disc(at(415, 150), 24)],
    windows: [Window { wall: :north, span: span(at(520, 0), at(660, 0)), has_blind: false }],
    diary: [booking("Book club", [:friday], 1200, 1330)],
  }
}

fn elder() -> Room {
  Room {
    name: "Elder",
    place: "First floor",
    layout: "Huddle room",
    width: 420,
    depth: 400,
    chairs: numbered(arc(5, at(210, 190), 115, 60, 300)),
    screen: span(at(150, 0), at(270, 0)),
    tables: [round_table(at(210, 190), 80)],
    diary: [booking("One-to-ones", working_days, 1500, 1630)],
  }
}

fn fern() -> Room {
  Room {
    name: "Fern",
    place: "Roof garden",
    layout: "Glasshouse",
    width: 640,
    depth: 600,
    chairs: numbered(arc(11, at(320, 310), 190, 30, 330)),
    screen: span(at(240, 0), at(400, 0)),
    tables: [round_table(at(320, 310), 60)],
    windows: [
      Window { wall: :east, span: span(at(640, 30), at(640, 570)), has_blind: false },
      Window { wall: :south, span: span(at(610, 600), at(30, 600)), has_blind: false },
      Window { wall: :west, span: span(at(0, 570), at(0, 30)), has_blind: false },
    ],
    diary: [booking("Team lunch", [:wednesday, :friday], 1200, 1400)],
  }
}

fn gorse() -> Room {
  Room {
    name: "Gorse",
    place: "Basement",
    layout: "Classroom",
    width: 760,
    depth: 660,
    chairs: numbered(
      row(2, at(110, 110), at(200, 110), :south)
        + row(2, at(560, 110), at(650, 110), :south)
        + row(6, at(155, 370), at(605, 370), :north)
        + row(6, at(155, 550), at(605, 550), :north)
    ),
    screen: span(at(270, 0), at(490, 0)),
    caption_display: span(at(155, 0), at(255, 0)),
    tables: [desk(at(115, 285), 530, 50), desk(at(115, 465), 530, 50)],
    shadows: [disc(at(670, 90), 75)],
    diary: [booking("Induction", [:tuesday, :thursday], 900, 1230)],
  }
}

fn hazel() -> Room {
  Room {
    name: "Hazel",
    place: "Ground floor",
    layout: "Crescent",
    width: 980,
    depth: 720,
    chairs: numbered(
      arc(7, at(490, 520), 400, 26, 92)
        + row(3, at(580, 600), at(400, 600), :north)
        + arc(7, at(490, 520), 400, 268, 334)
    ),
    screen: span(at(325, 0), at(520, 0)),
    caption_display: span(at(530, 0), at(665, 0)),
    tables: [desk(at(360, 505), 260, 60)],
    pillars: [disc(at(90, 90), 24), disc(at(890, 90), 24)],
    windows: [
      Window { wall: :east, span: span(at(980, 180), at(980, 660)), has_blind: true },
      Window { wall: :west, span: span(at(0, 660), at(0, 180)), has_blind: true },
    ],
    diary: [
      booking("All-hands", [:friday], 1000, 1130),
      booking("Sign language class", [:monday, :wednesday], 1230, 1330),
    ],
  }
}
