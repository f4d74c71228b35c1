import test_tabs { BrowserTab, css }
import ../steps {
  card_of, choose_room, drawn_as, monday, names_in, open_on, ringed, tuesday, verdict,
  what_goes_wrong,
}

with test_tabs

fn open_birch() -> BrowserTab {
  tab = open_on(monday)
  choose_room(tab, "Birch")
  tab
}

test "opening the blind shows who would be backlit, and closing it again is the suggestion" {
  tab = open_birch()
  expect verdict(tab) == "Close the east blind, then take chair 6."
  tab.click("Close the east blind")
  expect verdict(tab) == "Chair 6 doesn't work, however the others sit."
  expect what_goes_wrong(tab)
    == ["Against the bright east window: the speakers in chairs 2, 3 and 4."]
  tab.click("Close the east blind")
  expect verdict(tab) == "Close the east blind, then take chair 6."
}

test "she can try a chair by pointer or by keys, and go back" {
  tab = open_birch()
  tab.click("Try chair 7")
  expect verdict(tab) == "Chair 7 works, with the east blind closed."
  expect drawn_as(tab, "viewer") == ["7"]
  tab.press_in("Try chair 1", "enter")
  expect verdict(tab) == "Chair 1 doesn't work, however the others sit."
  expect tab.count(css(".assurances")) == 0
  tab.click("Back to the suggestion")
  expect drawn_as(tab, "viewer") == ["6"] and tab.count(css(".assurances")) == 1
}

test "a chair is ringed just if trying it works" {
  tab = open_on(monday)
  for number in 1..=11 {
    is_ringed = ringed(tab).has(number)
    description = tab.attribute("Try chair {number}", "aria-description")
    expect description == if is_ringed { "It would work." } else { "It wouldn't work." }
    tab.click("Try chair {number}")
    expect is_ringed == (tab.count(css(".assurances")) == 1)
  }

  expect 0 < tab.count(css(".chair.clear")) < 11
}

test "a blind that she has opened stays open as she tries other chairs" {
  tab = open_birch()
  expect tab.is_checked("Close the east blind")
  tab.click("Close the east blind")
  tab.click("Try chair 7")
  expect not tab.is_checked("Close the east blind")
  expect verdict(tab) == "Chair 7 doesn't work, however the others sit."
  expect tab.texts(css("article .fitting text"))[0] == "Bright window"
}

test "the hint says whether any chair works" {
  tab = open_birch()
  expect tab.texts(css("article .hint")) == ["Choose any chair to try it. The ringed ones work."]
  choose_room(tab, "Damson")
  expect tab.texts(css("article .hint"))
    == ["Choose any chair to try it. None works as things are."]
}

test "a trial follows changes to the meeting, but not to another room" {
  tab = open_birch()
  tab.click("Try chair 7")
  tab.type("Start", "12:00")
  expect verdict(tab) == "Chair 7 works."
  tab.type("Start", "14:00")
  expect verdict(tab) == "Booked 14:00–16:00: Sprint planning."
  expect tab.count(css(".chair")) == 0
  tab.type("Start", "12:00")
  tab.type("People, with you", "16")
  expect verdict(tab) == "It has 11 chairs, and you need 17."
  tab.type("People, with you", "7")
  choose_room(tab, "Cedar")
  expect verdict(tab).starts_with("Take chair")
}

test "the best room stays open once she has tried a chair in it" {
  tab = open_on(monday)
  tab.click("Try chair 5")
  tab.type("People, with you", "3")
  expect tab.texts(css("article h2")) == ["Fern"] and drawn_as(tab, "viewer") == ["5"]
}

test "a room where a hand has to be hidden is ruled out, at every time of the day" {
  tab = open_on(tuesday)
  tab.type("Viewing angle", "50")
  tab.type("Faces within", "400")
  expect card_of(tab, "Birch") == "It's free, but your viewing angle is too narrow."
  choose_room(tab, "Birch")
  expect tab.count(css(".slots [data-standing=unsuitable]")) == 20
  expect ringed(tab).is_empty()
}

test "a chair from which a hand has to be hidden isn't ringed, and doesn't work" {
  tab = open_on(tuesday)
  tab.type("People, with you", "8")
  tab.type("Start", "13:30")
  tab.type("Viewing angle", "50")
  choose_room(tab, "Birch")
  expect verdict(tab).starts_with("Take chair") and ringed(tab) == [6, 7, 8]
  tab.click("Try chair 5")
  expect verdict(tab) == "Chair 5 doesn't work, however the others sit."
}

test "on an ordinary morning, no card speaks of a turn" {
  tab = open_on(tuesday)
  expect names_in(tab, "ready") == ["Cedar", "Fern", "Hazel"]
  expect tab.texts(css(".ready .summary")).map(it => it.cut('.').0)
    == ["Take chair 7", "Take chair 4", "Take chair 10"]
  expect tab.texts(css(".with-blinds .summary")) == ["Close the east blind, then take chair 6."]
  expect not tab.has_text(css("nav"), "turn")
}

test "a room where every seating has a long turn comes later, and its card and banner say so" {
  tab = open_on(tuesday)
  tab.type("Viewing angle", "50")
  tab.type("Faces within", "400")
  expect names_in(tab, "ready")[..2] == ["Fern", "Cedar"]
  choose_room(tab, "Cedar")

  // From chair 5, the fan runs from the interpreter at 51.3° to the screen's far edge at 87.8°.
  expect drawn_as(tab, "viewer") == ["5"] and drawn_as(tab, "interpreter") == ["13"]
  expect verdict(tab) == "Take chair 5. Every speaker is within 3.9 m. You'd sit turned 70°."
  expect verdict(tab) == card_of(tab, "Cedar")

  tab.type("Faces within", "500")
  tab.type("People, with you", "8")
  tab.type("Start", "13:30")
  expect names_in(tab, "ready").size == 3 and names_in(tab, "ready")[2] == "Cedar"
}

test "a chair with a long turn isn't suggested over one without, but she may still take it" {
  tab = open_on(tuesday)
  tab.click("Interpreter")
  choose_room(tab, "Cedar")
  expect verdict(tab).starts_with("Take chair 7.") and not card_of(tab, "Cedar").contains("turn")
  expect ringed(tab).size == 13
  tab.click("Try chair 4")
  expect verdict(tab) == "Chair 4 works. You'd sit turned 77°."
}

test "in a chair that she tries, the interpreter sits where they spare her a long turn" {
  tab = open_on(tuesday)
  choose_room(tab, "Cedar")
  tab.click("Try chair 4")
  expect drawn_as(tab, "interpreter") == ["12"] and verdict(tab) == "Chair 4 works."
}

test "no blind is closed just to spare her a turn" {
  tab = open_on(tuesday)
  tab.type("People, with you", "6")
  tab.type("Start", "13:00")
  tab.click("Captions")
  tab.type("Viewing angle", "50")
  expect names_in(tab, "ready").size == 5 and names_in(tab, "ready")[4] == "Cedar"
  expect card_of(tab, "Cedar").contains("You'd sit turned")
  choose_room(tab, "Cedar")
  tab.click("Close the south blind")
  tab.click("Try chair 7")
  expect verdict(tab) == "Chair 7 works, with the south blind closed."
}

test "trying a chair doesn't keep a blind open once the sun is on it" {
  for (chair, answer) in [
    (6, "Close the east blind, then take chair 6."),
    (5, "Chair 5 works, with the east blind closed."),
  ] {
    tab = open_on(tuesday, start: "13:00")
    choose_room(tab, "Birch")
    tab.click("Try chair {chair}")
    tab.type("Start", "9:30")
    expect card_of(tab, "Birch") == "Close the east blind, then take chair 6."
    expect verdict(tab) == answer and tab.is_checked("Close the east blind")
    expect tab.is_visible("Ask for this room") and tab.is_visible("Print")
  }
}

test "a blind that she opened waits while the sun is off it, and leaves the other wall's alone" {
  tab = open_on(tuesday)
  tab.type("People, with you", "11")
  choose_room(tab, "Hazel")
  tab.click("Close the east blind")
  expect verdict(tab) == "Chair 9 doesn't work, however the others sit."
  tab.type("Start", "15:00")
  expect verdict(tab) == "Close the west blind, then take chair 9."
  tab.type("Start", "9:30")
  expect not tab.is_checked("Close the east blind")
  expect verdict(tab) == "Chair 9 doesn't work, however the others sit."
  tab.click("Back to the suggestion")
  expect verdict(tab) == "Close the east blind, then take chair 9."
}

test "a blind that she closed stays closed, though the room doesn't need it" {
  tab = open_on(tuesday, start: "13:00")
  choose_room(tab, "Cedar")
  tab.click("Close the south blind")
  tab.click("Try chair 7")
  tab.type("Start", "13:30")
  expect verdict(tab) == "Chair 7 works, with the south blind closed."
}
