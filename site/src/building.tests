import ./geometry { Point, Span, dot }
import ./measures { distance }
import ./room { Wall }
import ./sight { body_radius }

fn wall_of(plan: Room, line: Span) -> Wall? {
  (a, b) = (line.from, line.to)
  if a.y == 0 and b.y == 0 { return :north }
  if a.x == plan.width and b.x == plan.width { return :east }
  if a.y == plan.depth and b.y == plan.depth { return :south }
  if a.x == 0 and b.x == 0 { return :west }
  none
}

test "every chair is inside its room, and clear of the pillars and the other chairs" {
  for plan in rooms {
    for i, chair in plan.chairs {
      expect chair.number == i + 1
      expect 40 <= chair.at.x <= plan.width - 40 and 40 <= chair.at.y <= plan.depth - 40
      expect plan.chairs[..i].all(other => distance(other.at, chair.at) >= 60.0)
      expect plan.pillars.all(it => not it.center.is_near(chair.at, it.radius + body_radius))
    }
  }
}

test "screens hang on a wall and face in, and each window is in the wall that it names" {
  for plan in rooms {
    middle = Point { x: plan.width / 2, y: plan.depth / 2 }
    for screen in [plan.screen, plan.caption_screen()] {
      expect wall_of(plan, screen) is not none
      expect dot(screen.from.toward(screen.to).turned(), screen.from.toward(middle)) > 0
    }

    for window in plan.windows { expect wall_of(plan, window.span) == window.wall }
  }
}

expect Set.of(rooms.map(plan => plan.name)).size == rooms.size
expect booking("Tea", [], 930, 1100).period == Period { start: 570, end: 660 }
expect working_days == Weekday.all.filter(day => day is not :saturday | :sunday)
