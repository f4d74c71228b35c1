// The figures, lists and phrases that the page's sentences are made of.
import ./meeting { Meeting }
import ./room { Chair, Wall }
import ./seating { Role }

// Figures are rounded up, so that nothing sounds easier to see than it is.
fn rounded_up(figure: F64) -> F64 { figure.round_to(6).ceil() }

pub fn meters(centimeters: F64) -> Text {
  "{(rounded_up(centimeters / 10.0) / 10.0).to_fixed(1)} m"
}

pub fn degrees(angle: F64) -> Text { "{rounded_up(angle).to_fixed(0)}°" }

pub fn duration(minutes: Int) -> Text {
  if minutes < 60 { return "{minutes} minutes" }
  if minutes % 60 == 30 {
    "{minutes / 60}½ hours"
  } else {
    (minutes / 60).with_noun("hour", "hours")
  }
}

pub fn capitalized(text: Str) -> Text { text[..1].upper_ascii() + text[1..] }

// As in "1, 2 and 5".
pub fn listed(items: [Text], joiner: Str = "and") -> Text {
  last = items.last() else return ""
  if items.size == 1 { last } else { "{items[..items.size - 1].join(", ")} {joiner} {last}" }
}

// As in "the east and south blinds".
pub fn blinds(walls: [Wall]) -> Text {
  "the {listed(walls.map(wall => "{wall.name}"))} {if walls.size == 1 { "blind" } else { "blinds" }}"
}

// As in "chairs 1, 2 and 5".
pub fn numbers(chairs: [Chair]) -> Text {
  "{if chairs.size == 1 { "chair" } else { "chairs" }} {listed(in_order(chairs))}"
}

// As in "the speakers in chairs 1, 2 and 5".
pub fn those_in(role: Role, chairs: [Chair]) -> Text {
  "the {role.name}{if chairs.size == 1 { "" } else { "s" }} in {numbers(chairs)}"
}

// As in "chair 1, 2 or 5".
pub fn any_of(chairs: [Chair]) -> Text { "chair {listed(in_order(chairs), joiner: "or")}" }

fn in_order(chairs: [Chair]) -> List<Text> {
  chairs.map(chair => chair.number).sorted().map(number => "{number}")
}

// The things that have to fit in her viewing angle.
pub fn things_in_fan(meeting: Meeting) -> List<Text> {
  var things = List<Text>()
  if meeting.interpreters() == 1 { things.push("the interpreter") }
  if meeting.interpreters() == 2 { things.push("both interpreters") }
  things + meeting.on_screen().map(content => "the {content.name}")
}

expect [30, 60, 90, 120].map(duration) == ["30 minutes", "1 hour", "1½ hours", "2 hours"]
expect [380.0, 380.5].map(meters) == ["3.8 m", "3.9 m"]
expect blinds([:east]) == "the east blind"
expect blinds([:east, :south, :west]) == "the east, south and west blinds"
