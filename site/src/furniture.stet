// Shorthand for drawing up floor plans.
import ./geometry { Arrow, Cm, Disc, Point, Radius, Span }
import ./room { Chair, Table, Wall }

pub fn at(x: Cm, y: Cm) -> Point { Point { x, y } }

pub fn span(from: Point, to: Point) -> Span { Span { from, to } }

pub fn disc(center: Point, radius: Radius) -> Disc { Disc { center, radius } }

pub fn desk(corner: Point, width: Cm, depth: Cm, rounding: Cm = 6) -> Table {
  Table { corner, width, depth, rounding }
}

pub fn round_table(center: Point, radius: Cm) -> Table {
  desk(at(center.x - radius, center.y - radius), 2 * radius, 2 * radius, rounding: radius)
}

table toward(wall: Wall) -> Arrow {
  :north => Arrow { x: 0, y: -100 }
  :east  => Arrow { x: 100, y: 0 }
  :south => Arrow { x: 0, y: 100 }
  :west  => Arrow { x: -100, y: 0 }
}

// Chairs that are evenly spaced from `first` to `last`, and all face one wall.
pub fn row(count: Size, first: Point, last: Point, facing: Wall) -> List<Chair> {
  gaps = max(count - 1, 1)
  List.filled_by(count, i => {
    x = first.x + (last.x - first.x) * i / gaps
    y = first.y + (last.y - first.y) * i / gaps
    Chair { number: 0, at: at(x, y), facing: toward(facing) }
  })
}

// Chairs that face the middle of a circle. `first` and `last` are compass bearings from there.
pub fn arc(count: Size, center: Point, radius: Cm, first: Int, last: Int) -> List<Chair> {
  gaps = max(count - 1, 1)
  List.filled_by(count, i => {
    bearing = (F64(first) + F64((last - first) * i) / F64(gaps)).to_radians()
    x = center.x + (F64(radius) * bearing.sin()).round().to_int_clamped()
    y = center.y - (F64(radius) * bearing.cos()).round().to_int_clamped()
    Chair { number: 0, at: at(x, y), facing: at(x, y).toward(center) }
  })
}

// Numbers the chairs from 1, in the order given.
pub fn numbered(chairs: [Chair]) -> List<Chair> {
  List.filled_by(chairs.size, i => Chair { ..chairs[i], number: i + 1 })
}
