import test_tabs { BoundingBox, BrowserTab, css }
import ../building { rooms }
import ../room { Room }
import ../samples { room_named }
import ../steps { choose_room, drawn_as, monday, open_on, ringed, sunday, tuesday, verdict }

with test_tabs

test "the sketch seats everyone, and draws a line to all that she has to see" {
  tab = open_on(monday)
  choose_room(tab, "Birch")
  expect drawn_as(tab, "viewer") == ["6"]
  expect drawn_as(tab, "interpreter") == ["1"]
  expect drawn_as(tab, "speaker") == ["2", "3", "4", "9", "10", "11"]
  expect drawn_as(tab, "spare") == ["5"] and drawn_as(tab, "empty") == ["7", "8"]
  expect tab.count(css("article [data-to=speaker]")) == 6
  expect tab.attribute(css("article [data-to=interpreter]"), "points") == "360,530 560,180 560,180"
  expect tab.attribute(css("article [data-to=presentation]"), "points") == "360,530 260,0 460,0"
  expect tab.attribute(css("article [data-to=captions]"), "points") == "360,530 475,0 595,0"
}

test "the wedge is as wide as her angle, and is centered on the screen and the interpreter" {
  tab = open_on(monday)
  choose_room(tab, "Birch")

  // The screen's west edge bears -10.7°, and the interpreter's far shoulder 33.7°.
  expect tab.attribute(css("article .wedge"), "transform") == "translate(360 530) rotate(11.5)"
  expect tab.attribute(css("article .wedge"), "points") == "0,0 -1155,-2000 1155,-2000"
}

test "both interpreters are in each drawing, and on the printout" {
  tab = open_on(tuesday)
  tab.click("Two interpreters")
  expect tab.count(css("[aria-current=true] .seat[data-role=interpreter]")) == 2
  expect tab.count(css("article [data-to=interpreter]")) == 2
  expect tab.texts(css(".figure[data-role=interpreter][data-aspect=lit]")).sorted() == ["12", "2"]

  // They're evenly on either side of the screen, so she looks due west.
  expect tab.attribute(css("article .wedge"), "transform") == "translate(685 240) rotate(-90.0)"

  tab.set_printing(true)
  expect tab.texts(css("article .tag")) == ["You", "Interpreter", "Interpreter", "Spare"]
  expect tab.texts(css("dt, dd"))[..4] == ["You", "chair 7", "Interpreters", "chairs 2 and 12"]
}

test "two interpreters each have a name, unless the two would run into each other" {
  tab = open_on(tuesday, start: "13:00")
  names = css("article .tag[data-role=interpreter]")
  tab.click("Two interpreters")
  choose_room(tab, "Birch")
  expect drawn_as(tab, "interpreter") == ["1", "2"]
  expect tab.texts(names) == ["Interpreter", "Interpreter"]

  tab.type("Length", "2 hours")
  choose_room(tab, "Cedar")
  expect drawn_as(tab, "interpreter") == ["1", "2"] and tab.texts(names) == ["Interpreters"]
}

test "chairs and pillars are drawn where the plan has them" {
  tab = open_on(monday)
  choose_room(tab, "Birch")
  interpreter = css("article .seat[data-role=interpreter]")
  expect tab.attribute(interpreter, "transform") == "translate(560 180) rotate(0.0)"
  expect tab.attribute("Try chair 1", "cx") == "560" and tab.attribute("Try chair 1", "cy") == "180"

  choose_room(tab, "Damson")
  for x in [285, 415] {
    expect tab.count(css("article circle.pillar[cx='{x}'][cy='150'][r='24']")) == 1
  }
}

test "each window is labeled as it will be during the meeting" {
  tab = open_on(monday)
  expect tab.texts(css("article .fitting text"))
    == ["Bright window", "Window", "Window", "Screen and captions"]
  choose_room(tab, "Birch")
  expect tab.texts(css("article .fitting text")) == ["Blind closed", "Screen", "Captions"]
}

test "a room that she has chosen stays open, with nobody in it, once it's booked" {
  tab = open_on(monday)
  choose_room(tab, "Birch")
  tab.type("Start", "14:00")
  expect tab.texts(css("article h2")) == ["Birch"]
  expect drawn_as(tab, "empty").size == 11
}

test "an interpreter in a classroom's front row is drawn facing her, and not the screen" {
  tab = open_on(monday)
  tab.type("People, with you", "6")
  tab.click("Captions")
  choose_room(tab, "Gorse")
  expect drawn_as(tab, "viewer") == ["13"] and drawn_as(tab, "interpreter") == ["9"]

  // She's 180 cm to the south of them, and as far to the west.
  expect tab.attribute(css("article [data-role=interpreter] .back"), "transform")
    == "rotate(-135.0)"
}

fn turn_off_screens(tab: BrowserTab) {
  for switch in ["Captions", "There's a presentation"] { tab.click(switch) }
}

// Opens each room, and tries every chair that works there, or with `attempts_too` every chair.
fn try_every_chair(
  tab: BrowserTab,
  plans: [Room],
  check: fn(Room, Chair),
  attempts_too: Bool = false,
) {
  for plan in plans {
    choose_room(tab, plan.name)
    working = ringed(tab)
    chairs = plan.chairs.filter(it => attempts_too or working.has(it.number))
    expect not chairs.is_empty()
    for chair in chairs {
      tab.press_in("Try chair {chair.number}", "enter")
      check(plan, chair)
    }
  }
}

// The compass bearing that a chair is drawn facing.
fn drawn_facing(tab: BrowserTab, chair: Chair) -> F64? {
  back = css("article .seat[transform^='translate({chair.at.x} {chair.at.y})'] .back")
  (try tab.attribute(back, "transform")).replace("rotate(", "").replace(")", "").to_float()
}

test "in a seating that works, nobody she has to see is drawn with their back to her" {
  set_time_limit(120s)
  tab = open_on(sunday)
  tab.type("People, with you", "3")
  turn_off_screens(tab)
  try_every_chair(tab, rooms, (plan, viewer) => {
    watched = drawn_as(tab, "speaker") + drawn_as(tab, "interpreter")
    expect watched.size == 3
    for chair in plan.chairs.filter(it => watched.has("{it.number}")) {
      to_her = F64(viewer.at.x - chair.at.x).atan2(F64(chair.at.y - viewer.at.y)).to_degrees()
      facing = drawn_facing(tab, chair) else panic("each chair has a back")
      apart = (facing - to_her).abs()
      expect min(apart, 360.0 - apart) <= 110.1
    }
  })
}

// The rest measures the names on the sketch, as Chromium draws them.

fn overlap(a: BoundingBox, b: BoundingBox) -> Bool {
  max(a.x, b.x) < min(a.x + a.width, b.x + b.width)
    and max(a.y, b.y) < min(a.y + a.height, b.y + b.height)
}

fn middle_of(box: BoundingBox) -> BoundingBox {
  BoundingBox { x: box.x + box.width / 2.0, y: box.y + box.height / 2.0, width: 0.0, height: 0.0 }
}

// From the nearest edge of a name to the middle of a chair.
fn gap(name: BoundingBox, chair: BoundingBox) -> F64 {
  BoundingBox { x, y, .. } = middle_of(chair)
  (x - x.clamp(name.x, name.x + name.width)).hypot(y - y.clamp(name.y, name.y + name.height))
}

// No writing on the sketch is cut off, or overlaps any but itself.
fn expect_it_is_all_readable(tab: BrowserTab) {
  frame = tab.bounding_box(css("article .sketch"))
  writing = tab.bounding_boxes(css("article .sketch text"))
  for it in writing {
    expect frame.x <= it.x and it.x + it.width <= frame.x + frame.width
    expect frame.y <= it.y and it.y + it.height <= frame.y + frame.height
    expect writing.count(other => overlap(it, other)) == 1
  }
}

// All of the writing can be read, and her chair, the interpreters' and the spare are named. A name
// is nearest its own chairs, both at its middle and at its edges, and no ring runs through it.
fn expect_clear_names(tab: BrowserTab) {
  expect_it_is_all_readable(tab)
  chairs = tab.bounding_boxes(css("article .seat circle"))

  // Her chair is 40 cm across, and the outside of a ring is 35.5 cm from the middle of one.
  ring = tab.bounding_box(css("article .seat[data-role=viewer] circle")).width * 35.5 / 40.0

  for role in ["viewer", "interpreter", "spare"] {
    own = drawn_as(tab, role).map(it => chairs[(it.to_int() else panic("it's a number")) - 1])
    if own.is_empty() { continue }
    tags = css("article .tag[data-role={role}]")
    names = tab.bounding_boxes(tags)
    expect names.size == own.size or tab.texts(tags) == ["Interpreters"]
    expect names.all(name => chairs.all(chair => gap(name, chair) >= ring))

    share = own.size / names.size
    for marks in [names, names.map(middle_of)] {
      nearest = marks.flat_map(mark => chairs.sorted_by(it => gap(mark, it))[..share])
      expect own.all(chair => nearest.has(chair))
    }
  }
}

test "the interpreter's name isn't cut off at the end of Hazel's crescent" {
  tab = open_on(monday, start: "11:00")
  tab.resize(390, 800)
  tab.type("People, with you", "2")
  tab.type("Faces within", "350")
  turn_off_screens(tab)
  choose_room(tab, "Hazel")
  tab.press_in("Try chair 8", "enter")
  expect drawn_as(tab, "interpreter") == ["7"]
  expect_clear_names(tab)
}

test "the mark that she can't be seen isn't cut off at the end of Hazel's crescent" {
  tab = open_on(monday)
  tab.resize(390, 800)
  tab.type("People, with you", "10")
  tab.click("I sign")
  choose_room(tab, "Hazel")
  tab.press_in("Try chair 7", "enter")
  expect tab.texts(css("article .unseen")) == ["You, unseen"]
  expect_clear_names(tab)
}

test "the mark that she can't be seen is clear of the name of the window behind her" {
  tab = open_on(tuesday)
  tab.click("I sign")
  choose_room(tab, "Fern")
  tab.click("Try chair 3")
  expect tab.texts(css("article .unseen")) == ["You, unseen"]
  expect tab.texts(css("article [data-kind=bright] text")) == ["Bright window"]
  expect_clear_names(tab)

  // The name is still alongside its window.
  glass = tab.bounding_box(css("article [data-kind=bright] rect"))
  name = tab.bounding_box(css("article [data-kind=bright] text"))
  expect glass.y <= name.y and name.y + name.height <= glass.y + glass.height
}

test "in Gorse's front row, the interpreter's name is by their own chair, on paper too" {
  tab = open_on(tuesday, start: "13:00")
  tab.type("People, with you", "6")
  tab.click("Captions")
  choose_room(tab, "Gorse")
  expect drawn_as(tab, "interpreter") == ["9"]
  expect_clear_names(tab)
  tab.set_printing(true)
  expect_clear_names(tab)
}

test "so it is for a chair that she tries, and no ring runs through it" {
  tab = open_on(tuesday, start: "13:00")
  tab.type("People, with you", "4")
  tab.click("Captions")
  choose_room(tab, "Gorse")
  tab.click("Try chair 15")
  expect verdict(tab).starts_with("Chair 15 works.") and drawn_as(tab, "interpreter") == ["7"]
  expect_clear_names(tab)
}

test "an interpreter's name is clear of the mark that she can't be seen" {
  tab = open_on(tuesday, start: "13:00")
  for switch in ["There's a presentation", "Two interpreters", "I sign"] { tab.click(switch) }
  choose_room(tab, "Gorse")
  tab.click("Try chair 1")
  expect tab.texts(css("article .unseen")) == ["You, unseen"]
  expect drawn_as(tab, "interpreter").size == 2
  expect_clear_names(tab)
}

test "on a phone, the names are clear from every chair that works" {
  set_time_limit(120s)
  tab = open_on(sunday, start: "11:00")
  tab.resize(390, 800)
  tab.type("People, with you", "2")
  turn_off_screens(tab)

  // A short reach keeps the interpreter on her own side of a large room, and so by a wall.
  (reach, interpreters) = each(("300", 1), ("500", 1), ("500", 2))
  tab.type("Faces within", reach)
  if interpreters == 2 { tab.click("Two interpreters") }
  try_every_chair(tab, rooms, (_, _) => {
    expect drawn_as(tab, "interpreter").size == interpreters
    expect_clear_names(tab)
  })
}

test "so they are in a fuller room, with the spare's name among them" {
  set_time_limit(120s)
  tab = open_on(sunday, start: "11:00")
  tab.resize(390, 800)
  tab.type("People, with you", "4")
  tab.click("Two interpreters")
  turn_off_screens(tab)

  var marked = 0
  try_every_chair(tab, rooms.filter(it => it.chairs.size >= 6), (_, _) => {
    expect_clear_names(tab)
    if not drawn_as(tab, "spare").is_empty() {
      expect tab.texts(css("article .tag[data-role=spare]")) == ["Spare"]
      marked += 1
    }
  })

  expect marked > 30
}

test "while she signs by a sunny wall, the names are clear from every chair" {
  set_time_limit(120s)
  tab = open_on(sunday, start: each("9:30", "16:00"))
  tab.type("People, with you", "3")
  tab.click("I sign")
  sunny = rooms.filter(it => it.name is "Alder" | "Birch" | "Fern" | "Hazel")
  try_every_chair(tab, sunny, (_, _) => expect_clear_names(tab), attempts_too: true)
}

test "where the chairs are closest together, the names are clear from every one" {
  set_time_limit(120s)
  plan = room_named(each("Cedar", "Gorse", "Hazel"))
  tab = open_on(sunday)
  tab.type("People, with you", "3")
  turn_off_screens(tab)
  for switch in ["Two interpreters", "I sign"] { tab.click(switch) }
  try_every_chair(tab, [plan], (_, _) => expect_clear_names(tab), attempts_too: true)
}
