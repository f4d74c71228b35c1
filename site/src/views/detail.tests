import random
import test_tabs { BrowserTab, css }
import ../room { Wall }
import ../samples { room_named }
import ../steps {
  card_of, choose_room, drawn_as, expect_no_spare, expect_spare, her_and_interpreters, monday,
  names_in, open_on, ringed, tuesday, verdict, what_goes_wrong, why_it_works,
}

with test_tabs

fn open_birch() -> BrowserTab {
  tab = open_on(monday)
  choose_room(tab, "Birch")
  tab
}

test "opening the blind shows who would be backlit, and closing it again is the suggestion" {
  tab = open_birch()
  expect verdict(tab) == "Close the east blind, then take chair 6."
  tab.click("Close the east blind")
  expect verdict(tab) == "Chair 6 doesn't work, however the others sit."
  expect what_goes_wrong(tab)
    == ["Against the bright east window: the speakers in chairs 2, 3 and 4."]
  tab.click("Close the east blind")
  expect verdict(tab) == "Close the east blind, then take chair 6."
}

test "she can try a chair by pointer or by keys, and go back" {
  tab = open_birch()
  tab.click("Try chair 7")
  expect verdict(tab) == "Chair 7 works, with the east blind closed."
  expect drawn_as(tab, "viewer") == ["7"]
  tab.press_in("Try chair 1", "enter")
  expect verdict(tab) == "Chair 1 doesn't work, however the others sit."
  expect tab.count(css(".assurances")) == 0
  tab.click("Back to the suggestion")
  expect drawn_as(tab, "viewer") == ["6"] and tab.count(css(".assurances")) == 1
}

test "in a room that's ruled out, Start over goes back to the first attempt" {
  tab = open_on(tuesday, start: "13:00")
  choose_room(tab, "Damson")
  expect drawn_as(tab, "viewer") == ["5"] and tab.count(css(".banner button")) == 0
  tab.click("Try chair 1")
  expect verdict(tab) == "Chair 1 doesn't work, however the others sit."
  expect tab.texts(css(".banner button")) == ["Start over"]
  tab.click("Start over")
  expect drawn_as(tab, "viewer") == ["5"]
  expect verdict(tab) == "It's free, but a pillar gets in the way."
}

test "a chair is ringed just if trying it works" {
  tab = open_on(monday)
  for number in 1..=11 {
    is_ringed = ringed(tab).has(number)
    description = tab.attribute("Try chair {number}", "aria-description")
    expect description == if is_ringed { "It would work." } else { "It wouldn't work." }
    tab.click("Try chair {number}")
    expect is_ringed == (tab.count(css(".assurances")) == 1)
  }

  expect 0 < tab.count(css(".chair.clear")) < 11
}

test "a blind that she has opened stays open as she tries other chairs" {
  tab = open_birch()
  expect tab.is_checked("Close the east blind")
  tab.click("Close the east blind")
  tab.click("Try chair 7")
  expect not tab.is_checked("Close the east blind")
  expect verdict(tab) == "Chair 7 doesn't work, however the others sit."
  expect tab.texts(css("article .fitting text"))[0] == "Bright window"
}

test "a chair that she tries has a spare of its own" {
  tab = open_on(tuesday)
  choose_room(tab, "Cedar")
  tab.click("Try chair 4")
  expect verdict(tab).starts_with("Chair 4 works.")
  expect_spare(tab, 6)
  tab.click("Back to the suggestion")
  expect_spare(tab, 8)
}

test "an attempt has no spare" {
  tab = open_on(tuesday)
  choose_room(tab, "Damson")
  expect tab.is_visible("What goes wrong in this attempt")
  expect_no_spare(tab)
  choose_room(tab, "Cedar")
  tab.click("Try chair 1")
  expect tab.is_visible("What goes wrong in this attempt")
  expect_no_spare(tab)
}

test "the hint says whether any chair works" {
  tab = open_birch()
  expect tab.texts(css("article .hint")) == ["Choose any chair to try it. The ringed ones work."]
  choose_room(tab, "Damson")
  expect tab.texts(css("article .hint"))
    == ["Choose any chair to try it. None works as things are."]
}

test "a trial follows changes to the meeting, but not to another room" {
  tab = open_birch()
  tab.click("Try chair 7")
  tab.type("Start", "12:00")
  expect verdict(tab) == "Chair 7 works."
  tab.type("Start", "14:00")
  expect verdict(tab) == "Booked 14:00–16:00: Sprint planning."
  expect tab.count(css(".chair")) == 0
  tab.type("Start", "12:00")
  tab.type("People, with you", "16")
  expect verdict(tab) == "It has 11 chairs, and you need 17."
  tab.type("People, with you", "7")
  choose_room(tab, "Cedar")
  expect verdict(tab).starts_with("Take chair")
}

test "the best room stays open once she has tried a chair in it" {
  tab = open_on(monday)
  tab.click("Try chair 5")
  tab.type("People, with you", "3")
  expect tab.texts(css("article h2")) == ["Fern"] and drawn_as(tab, "viewer") == ["5"]
}

test "a room where a hand has to be hidden is ruled out, at every time of the day" {
  tab = open_on(tuesday)
  tab.type("Viewing angle", "50")
  tab.type("Faces within", "400")
  expect card_of(tab, "Birch") == "It's free, but your viewing angle is too narrow."
  choose_room(tab, "Birch")
  expect tab.count(css(".slots [data-standing=unsuitable]")) == 20
  expect ringed(tab).is_empty()
}

test "a chair from which a hand has to be hidden isn't ringed, and doesn't work" {
  tab = open_on(tuesday)
  tab.type("People, with you", "8")
  tab.type("Start", "13:30")
  tab.type("Viewing angle", "50")
  choose_room(tab, "Birch")
  expect verdict(tab).starts_with("Take chair") and ringed(tab) == [6, 7, 8]
  tab.click("Try chair 5")
  expect verdict(tab) == "Chair 5 doesn't work, however the others sit."
}

test "while she signs, a chair against a bright window doesn't work, and she's marked in it" {
  tab = open_on(tuesday)
  seen = "The interpreter has a clear, well-lit view of you."
  choose_room(tab, "Fern")
  expect ringed(tab) == [2, 3, 4] and not why_it_works(tab).has(seen)

  tab.click("I sign")
  expect names_in(tab, "ready") == ["Cedar", "Fern", "Hazel"]
  expect names_in(tab, "with-blinds") == ["Birch"]
  expect ringed(tab) == [4] and her_and_interpreters(tab) == ["4", "2"]
  expect why_it_works(tab).has(seen) and tab.count(css(".unseen")) == 0

  tab.click("Try chair 3")
  expect verdict(tab) == "Chair 3 doesn't work, however the others sit."
  expect what_goes_wrong(tab)
    == ["The interpreter can't see you: you'd be seen against the bright east window."]
  expect tab.texts(css("article .unseen")) == ["You, unseen"]
  expect tab.attribute(css("article .unseen circle"), "cx") == tab.attribute("Try chair 3", "cx")
  expect tab.attribute(css("article .unseen circle"), "cy") == tab.attribute("Try chair 3", "cy")
}

test "while she signs, she can't sit in Gorse's dark corner" {
  tab = open_on(tuesday, start: "13:00")
  for switch in ["There's a presentation", "Captions"] { tab.click(switch) }
  choose_room(tab, "Gorse")
  expect ringed(tab) == [1, 2, 3, 4]
  tab.click("I sign")
  expect ringed(tab) == [1, 2, 3]
  tab.click("Try chair 4")
  expect what_goes_wrong(tab) == ["The interpreter can't see you: you'd be in shadow."]
}

test "a chair is left empty where a speaker would cover part of her" {
  tab = open_on(tuesday)
  tab.type("People, with you", "3")
  tab.type("Start", "13:00")
  for switch in ["Captions", "I sign"] { tab.click(switch) }
  choose_room(tab, "Hazel")
  expect her_and_interpreters(tab) == ["7", "2"] and drawn_as(tab, "empty").has("6")
}

test "a chair with a long turn isn't suggested over one without, but she may still take it" {
  tab = open_on(tuesday)
  tab.click("Interpreter")
  choose_room(tab, "Cedar")
  expect verdict(tab).starts_with("Take chair 7.") and not card_of(tab, "Cedar").contains("turn")
  expect ringed(tab).size == 13
  tab.click("Try chair 4")
  expect verdict(tab) == "Chair 4 works. You'd sit turned 77°."
}

test "in a chair that she tries, the interpreter sits so as to avoid a long turn" {
  tab = open_on(tuesday)
  choose_room(tab, "Cedar")
  tab.click("Try chair 4")
  expect drawn_as(tab, "interpreter") == ["12"] and verdict(tab) == "Chair 4 works."
}

test "no blind is closed just to avoid a long turn" {
  tab = open_on(tuesday)
  tab.type("People, with you", "6")
  tab.type("Start", "13:00")
  tab.click("Captions")
  tab.type("Viewing angle", "50")
  expect names_in(tab, "ready").size == 5 and names_in(tab, "ready")[4] == "Cedar"
  expect card_of(tab, "Cedar").contains("You'd sit turned")
  choose_room(tab, "Cedar")
  tab.click("Close the south blind")
  tab.click("Try chair 7")
  expect verdict(tab) == "Chair 7 works, with the south blind closed."
}

test "trying a chair doesn't keep a blind open once the sun is on it" {
  for (chair, answer) in [
    (6, "Close the east blind, then take chair 6."),
    (5, "Chair 5 works, with the east blind closed."),
  ] {
    tab = open_on(tuesday, start: "13:00")
    choose_room(tab, "Birch")
    tab.click("Try chair {chair}")
    tab.type("Start", "9:30")
    expect card_of(tab, "Birch") == "Close the east blind, then take chair 6."
    expect verdict(tab) == answer and tab.is_checked("Close the east blind")
    expect tab.is_visible("Ask for this room") and tab.is_visible("Print")
  }
}

test "a blind that she opened waits while the sun is off it, and leaves the other wall's alone" {
  tab = open_on(tuesday)
  tab.type("People, with you", "11")
  choose_room(tab, "Hazel")
  tab.click("Close the east blind")
  expect verdict(tab) == "Chair 9 doesn't work, however the others sit."
  tab.type("Start", "15:00")
  expect verdict(tab) == "Close the west blind, then take chair 9."
  tab.type("Start", "9:30")
  expect not tab.is_checked("Close the east blind")
  expect verdict(tab) == "Chair 9 doesn't work, however the others sit."
  tab.click("Back to the suggestion")
  expect verdict(tab) == "Close the east blind, then take chair 9."
}

test "a blind that she opened is still open after a time when the room is booked" {
  tab = open_on("2027-03-01")
  choose_room(tab, "Birch")
  tab.click("Close the east blind")
  tab.type("Start", "14:00")
  expect verdict(tab) == "Booked 14:00–16:00: Sprint planning."
  tab.type("Start", "9:30")
  expect not tab.is_checked("Close the east blind")
  expect verdict(tab) == "Chair 6 doesn't work, however the others sit."
}

test "a blind that she closed stays closed, though the room doesn't need it" {
  tab = open_on(tuesday, start: "13:00")
  choose_room(tab, "Cedar")
  tab.click("Close the south blind")
  tab.click("Try chair 7")
  tab.type("Start", "13:30")
  expect verdict(tab) == "Chair 7 works, with the south blind closed."
}

// The rest checks that what she sees in a room depends on what she chose there, and not on the
// order she chose it in.

// What she has done in the open room. Switching a blind also keeps her in the chair that she had.
data Choices { chair: Text? = none, is_closed: Map<Wall, Bool> = Map() }

fn switch_for(wall: Wall) -> Text { "Close the {wall.name} blind" }

// Each switch that's shown, and whether it's on.
fn switches(tab: BrowserTab) -> List<(Wall, Bool)> {
  Wall.all
    .filter(wall => tab.texts(css(".notes label")).has(switch_for(wall)))
    .map(wall => (wall, tab.is_checked(switch_for(wall))))
}

// Opens the room for the meeting that the form shows, and only then makes her choices.
fn start_afresh(tab: BrowserTab, name: Str, choices: Choices) {
  choose_room(tab, "Elder")
  choose_room(tab, name)
  for (wall, is_closed) in switches(tab) {
    if choices.is_closed.get(wall) == not is_closed { tab.click(switch_for(wall)) }
  }

  if choices.chair is some(number) { tab.press_in("Try chair {number}", "enter") }
}

test "a chair and blinds that she chose for one meeting are judged as if chosen for the next" {
  set_time_limit(120s)

  // In the sun, each room needs a blind for this many people while she signs, and none for two.
  (name, crowd) = each(("Birch", "7"), ("Cedar", "8"), ("Hazel", "11"))
  plan = room_named(name)
  (tab, fresh) = (open_on(tuesday), open_on(tuesday))
  tab.click("I sign")
  choose_room(tab, name)

  var dice = random.new(1), choices = Choices {}, switched = 0
  for _ in 0..30 {
    people = if dice.below(4) == 0 { "2" } else { crowd }
    start = ["9:30", "13:00", "16:00"][dice.below(3)]
    for it in [tab, fresh] {
      it.type("People, with you", people)
      it.type("Start", start)
    }

    start_afresh(fresh, name, choices)
    expect switches(tab) == switches(fresh)
    expect tab.texts(css("article")) == fresh.texts(css("article"))

    match dice.below(5) {
      0 | 1 => {
        number = "{1 + dice.below(plan.chairs.size)}"
        tab.press_in("Try chair {number}", "enter")
        choices.chair = number
      }
      2 | 3 => {
        (wall, is_closed) = switches(tab).first() else continue
        choices.chair = drawn_as(tab, "viewer")[0]
        choices.is_closed[wall] = not is_closed
        tab.click(switch_for(wall))
        switched += 1
      }
      else => {
        // Choosing a time from the strip ends a trial.
        tab.click(css(".slots [aria-current=true]"))
        choices = Choices {}
      }
    }
  }

  expect switched > 1
}
