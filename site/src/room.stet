// What a floor plan holds. Every room is a rectangle, so its own walls never hide anything.
import ./geometry { Arrow, Cm, Disc, Point, Span }
import ./schedule { Booking, Period }

pub type Wall = north | east | south | west

// The sun keeps the same made-up hours all year, and never reaches the north side.
pub table Wall.sunny_hours(self) -> Period? {
  :north => none
  :east  => Period { start: 7 * 60, end: 11 * 60 }
  :south => Period { start: 10 * 60 + 30, end: 15 * 60 }
  :west  => Period { start: 14 * 60, end: 19 * 60 }
}

pub data Window { wall: Wall, span: Span, has_blind: Bool }

pub data Chair { number: Int, at: Point, facing: Arrow }

// Tables are below eye level, so they're only drawn. `corner` is the north-west one.
pub data Table { corner: Point, width: Cm, depth: Cm, rounding: Cm }

// A screen's span runs clockwise round the room, which tells its front from its back.
pub data Room {
  name: Text,
  place: Text,
  layout: Text,
  width: Cm,
  depth: Cm,
  chairs: List<Chair>,
  screen: Span,
  // Where a room has no display for them, the captions appear on its main screen.
  caption_display: Span? = none,
  tables: List<Table> = [],
  pillars: List<Disc> = [],
  windows: List<Window> = [],
  // Patches that the lamps don't reach.
  shadows: List<Disc> = [],
  diary: List<Booking> = [],
}

pub fn Room.caption_screen(self) -> Span { @caption_display else @screen }

// A window counts as bright if the sun is on it for any part of the period.
pub fn Window.is_sunny(self, period: Period) -> Bool {
  hours = @wall.sunny_hours() else return false
  hours.overlaps(period)
}
