import test_tabs { css, open_blank_tab, open_tab }
import ./steps {
  card_of, choose_room, drawn_as, her_and_interpreters, monday, names_in, open_on, ringed, tuesday,
  verdict, why_it_works,
}

with test_tabs

test "the rooms are sorted into those that work, need a blind or are ruled out" {
  tab = open_on(monday)
  expect tab.texts(css("nav h2")) == ["2 rooms work", "1 with a blind closed", "5 ruled out"]
  expect names_in(tab, "ready") == ["Fern", "Hazel"]
  expect names_in(tab, "with-blinds") == ["Birch"]
  expect names_in(tab, "ruled-out") == ["Alder", "Cedar", "Damson", "Elder", "Gorse"]
  expect tab.is_visible("Booked 9:30–11:00: Leadership meeting.")
  expect tab.is_visible("It has 5 chairs, and you need 8.")
}

test "the example in README.md runs as shown" {
  tab = open_on(tuesday)
  expect tab.texts(css("nav h2")) == ["3 rooms work", "1 with a blind closed", "4 ruled out"]
  expect tab.texts(css("nav strong")).map(name => "{name}: {card_of(tab, name)}") == [
    "Cedar: Take chair 7. Every speaker is within 4.2 m.",
    "Fern: Take chair 4. Every speaker is within 3.9 m.",
    "Hazel: Take chair 10. Every speaker is within 4.5 m.",
    "Birch: Close the east blind, then take chair 6.",
    "Alder: Booked 10:00–12:00: Interviews.",
    "Damson: It's free, but a pillar gets in the way.",
    "Elder: It has 5 chairs, and you need 8.",
    "Gorse: Booked 9:00–12:30: Induction.",
  ]

  tab.click("Ask for this room")
  tab.click("Copy the message")
  expect tab.copied() == """
    Could we meet in Cedar on Tuesday, March 2, 2027, 9:30–10:30? I follow meetings by sight, and this seating lets me see everyone who speaks.

    - I'll sit in chair 7.
    - The interpreter needs chair 2.
    - Anyone who will speak should take chair 4, 5, 6, 9, 10 or 12.
    - If one more person comes to listen, they can take chair 8.
    - Please leave chairs 1, 3, 11 and 13 empty.
    - Please show captions on the main screen.
    """
}

test "the day, the start and the length all decide whether a room is free" {
  tab = open_on(monday)
  tab.type("Start", "8:30")
  expect names_in(tab, "ready").has("Cedar")
  tab.type("Length", "1½ hours")
  expect names_in(tab, "ruled-out").has("Cedar")
  tab.type("Day", "2027-01-12")
  expect names_in(tab, "ready").has("Cedar")
}

test "each length on the form is judged to its last minute" {
  tab = open_on(monday)
  choose_room(tab, "Birch")

  // Birch is booked from 14:00. Each meeting ends just then, and is moved half an hour later.
  for (length, start, later) in [
    ("30 minutes", "13:30", "14:00"),
    ("1 hour", "13:00", "13:30"),
    ("1½ hours", "12:30", "13:00"),
    ("2 hours", "12:00", "12:30"),
    ("3 hours", "11:00", "11:30"),
  ] {
    tab.type("Length", length)
    tab.type("Start", start)
    expect tab.texts(css(".when")) == ["Monday, January 11, 2027, {start}–14:00"]
    expect names_in(tab, "ready").has("Birch")
    tab.type("Start", later)
    expect verdict(tab) == "Booked 14:00–16:00: Sprint planning."
  }
}

test "the rooms are judged by the angle and the distance that she has set" {
  tab = open_on(monday)
  for (angle, reach, limit) in [("110", "800", "8.0"), ("70", "450", "4.5")] {
    tab.type("Viewing angle", angle)
    tab.type("Faces within", reach)
    lines = why_it_works(tab)
    expect lines[1].contains("of your {angle}° to see")
    expect lines[2].ends_with("your limit is {limit} m.")
  }
}

test "a blind isn't needed once the sun has moved on" {
  tab = open_on(monday)
  tab.type("Start", "11:00")
  expect names_in(tab, "ready").has("Birch")
}

test "without a presentation or captions, pillars in front of the screen don't matter" {
  tab = open_on(monday)
  tab.click("There's a presentation")
  expect names_in(tab, "ruled-out").has("Damson")
  tab.click("Captions")
  expect names_in(tab, "ready").has("Damson")
}

test "the interpreter's chair is counted only if there is one" {
  tab = open_on(monday)
  tab.type("People, with you", "5")
  expect tab.is_visible("It has 5 chairs, and you need 6.")
  tab.click("Interpreter")
  expect names_in(tab, "ready").has("Elder")
}

test "the interpreter sits no farther off than they need to, and nor do the speakers" {
  tab = open_on(tuesday)
  expect names_in(tab, "ready") == ["Cedar", "Fern", "Hazel"]
  expect names_in(tab, "with-blinds") == ["Birch"]
  expect card_of(tab, "Birch") == "Close the east blind, then take chair 6."
  expect card_of(tab, "Cedar") == "Take chair 7. Every speaker is within 4.2 m."
  expect her_and_interpreters(tab) is ["7", "2" | "12"]
  choose_room(tab, "Fern")
  expect her_and_interpreters(tab) == ["4", "11"]

  tab.click("Interpreter")
  expect names_in(tab, "ready")[0] == "Cedar"
  expect card_of(tab, "Cedar") == "Take chair 7. Every speaker is within 2.7 m."
}

test "two interpreters each have a chair, in every room that has a place for both" {
  tab = open_on(tuesday)
  tab.click("Two interpreters")
  expect names_in(tab, "ready")[..2] == ["Cedar", "Hazel"]
  expect her_and_interpreters(tab) == ["7", "2", "12"] and ringed(tab) == [4, 5, 7, 9, 10]
  expect why_it_works(tab)[..2] == [
    "You have a clear view of all 6 speakers, both interpreters, the presentation and the captions.",
    "It takes 38° of your 60° to see both interpreters, the presentation and the captions.",
  ]

  tab.click("Ask for this room")
  expect tab.has_text(css(".message"), "The interpreters need chairs 2 and 12.")
  tab.click("Close")

  choose_room(tab, "Hazel")
  expect her_and_interpreters(tab) == ["9", "1", "17"]
  choose_room(tab, "Birch")
  expect card_of(tab, "Birch") == "Close the east blind, then take chair 6."
  expect her_and_interpreters(tab) == ["6", "1", "2"]
  expect card_of(tab, "Fern") == "It's free, but the east window has no blind."
  expect card_of(tab, "Alder") == "It has 8 chairs, and you need 9."
}

test "a long meeting gets two interpreters, and both can see her sign" {
  tab = open_on(tuesday)
  advice = "Meetings over an hour usually need two interpreters."
  tab.type("Start", "13:00")
  expect not tab.is_visible(advice)
  tab.type("Length", "2 hours")
  expect tab.is_visible(advice)
  tab.click("Two interpreters")
  expect not tab.is_visible(advice)
  expect names_in(tab, "ready") == ["Cedar", "Birch", "Hazel"]
    and her_and_interpreters(tab) == ["10", "1", "2"]

  tab.click("I sign")
  expect names_in(tab, "ready") == ["Birch", "Hazel"] and names_in(tab, "with-blinds") == ["Cedar"]
  choose_room(tab, "Cedar")
  expect card_of(tab, "Cedar") == "Close the south blind, then take chair 7."
  expect her_and_interpreters(tab) == ["7", "2", "12"]
  expect why_it_works(tab).has("Both interpreters have a clear, well-lit view of you.")
}

test "a classroom suits a talk, but not a discussion" {
  tab = open_on(monday)
  tab.type("People, with you", "12")
  expect names_in(tab, "ruled-out").has("Gorse")
  tab.type("Who speaks", "1 other")
  expect names_in(tab, "ready").has("Gorse")
}

test "a meeting that shrinks can't have more speakers than people" {
  tab = open_on(monday)
  tab.type("Who speaks", "5 others")
  tab.type("People, with you", "3")
  expect tab.value("Who speaks") == ""
  expect names_in(tab, "ready").has("Elder")
}

test "the number of speakers comes back when the meeting grows again" {
  tab = open_on(tuesday, start: "13:00")
  tab.type("Who speaks", "3 others")
  tab.type("People, with you", "4")

  // "Everyone" is the option that has no value.
  expect tab.value("Who speaks") == ""
  tab.type("People, with you", "8")
  expect tab.value("Who speaks") == "3"
  expect tab.texts(css("article h2")) == ["Fern"] and drawn_as(tab, "viewer") == ["6"]
  expect drawn_as(tab, "speaker").size == 3 and drawn_as(tab, "listener").size == 4
}

test "where just one room works, the heading says so" {
  tab = open_on(tuesday, start: "13:00")
  tab.type("People, with you", "11")
  expect tab.texts(css("nav h2")) == ["1 room works", "7 ruled out"]
  expect card_of(tab, "Hazel") == "Take chair 9. Every speaker is within 4.8 m."
}

test "when nothing works, the page says what to try" {
  tab = open_on(monday)
  advice = "Try another time, fewer speakers, a wider angle or a longer distance."
  expect not tab.is_visible(advice)
  tab.type("Faces within", "200")
  expect tab.texts(css("nav h2")) == ["No room works as it is", "8 ruled out"]
  expect tab.is_visible(advice)
}

test "clearing the day leaves the last results in place" {
  tab = open_on(monday)
  tab.type("Day", "")
  expect names_in(tab, "ready") == ["Fern", "Hazel"]
}

test "her needs are remembered, and reach her other tabs" {
  tab = open_on(monday)
  other = open_tab("/")
  tab.click("Captions")
  tab.type("Viewing angle", "80")
  other.type("Faces within", "350")
  tab.reload()
  for each_tab in [tab, other] {
    expect each_tab.texts(css(".needs b")) == ["80°", "3.5 m"]
    expect each_tab.is_checked("Interpreter") and not each_tab.is_checked("Captions")
  }
}

test "saved needs that make no sense are set aside" {
  tab = open_on(monday)
  tab.store(
    :local,
    "needs",
    `{"has_interpreter":true,"has_captions":true,"angle":"deg_60","reach":-4}`,
  )
  tab.reload()
  expect tab.texts(css(".needs b")) == ["60°", "5.0 m"]
}

test "the largest room can be searched for the largest meetings" {
  tab = open_on(monday)
  choose_room(tab, "Hazel")
  tab.type("Viewing angle", "110")
  expect names_in(tab, "ready").has("Hazel")
  tab.type("Faces within", "800")
  expect names_in(tab, "ready").has("Hazel")
  tab.type("People, with you", "12")
  expect names_in(tab, "with-blinds") == ["Hazel"]
  tab.type("People, with you", "16")
  expect names_in(tab, "ruled-out").size == 8
  tab.type("Who speaks", "9 others")
  expect names_in(tab, "ruled-out").size == 7
}

test "the largest room can be searched for two interpreters who have to see her" {
  set_time_limit(120s)
  tab = open_on(monday)
  choose_room(tab, "Hazel")
  tab.type("Viewing angle", "110")
  tab.type("Faces within", "800")
  for switch in ["Two interpreters", "I sign", "Captions", "There's a presentation"] {
    tab.click(switch)
  }

  tab.type("People, with you", "12")
  expect not names_in(tab, "ruled-out").has("Hazel")
  tab.type("People, with you", "15")
  expect names_in(tab, "ruled-out").size == 8
  tab.type("People, with you", "16")
  expect verdict(tab) == "It has 17 chairs, and you need 18."
}

test "the page says when each side has the sun" {
  tab = open_on(monday)
  tab.click("How the seats are tested")
  hours =
    "7:00–11:00 on the east side, 10:30–15:00 on the south side and 14:00–19:00 on the west side"
  expect tab.has_text(css(".sun"), hours)
}

test "on a phone, it fits the screen, and goes from the list to a room and back" {
  tab = open_blank_tab()
  tab.add_touch_screen()
  tab.resize(360, 740)
  tab.visit("/")
  tab.type("Day", monday)
  choose_room(tab, "Birch")
  expect tab.is_focused(css("article"))
  expect not tab.overflows_horizontally(css("html"))
  tab.tap("Try chair 7")
  expect tab.is_visible("Chair 7 works, with the east blind closed.")
  tab.click("All rooms")
  expect tab.is_focused(css("nav"))
}

test "nothing that she clicks or types makes it panic" {
  set_time_limit(120s)
  open_on(monday).run_random_steps(60)
}

test "a room that works has its chair, its distance and its sketch on the shortlist" {
  tab = open_on(monday)

  // Chairs 4 and 10 are opposite each other, 330 cm across and 190 cm along, which is 381 cm.
  expect tab.texts(css(".ready .summary"))[0] == "Take chair 4. Every speaker is within 3.9 m."
  expect tab.count(css("nav .seat[data-role=viewer]")) == 3
  expect tab.count(css("nav .seat[data-role=speaker]")) == 3 * 6
}

test "on an ordinary morning, no card speaks of a turn" {
  tab = open_on(tuesday)
  expect names_in(tab, "ready") == ["Cedar", "Fern", "Hazel"]
  expect tab.texts(css(".ready .summary")).map(it => it.cut('.').0)
    == ["Take chair 7", "Take chair 4", "Take chair 10"]
  expect tab.texts(css(".with-blinds .summary")) == ["Close the east blind, then take chair 6."]
  expect not tab.has_text(css("nav"), "turn")
}

test "a room where every seating has a long turn comes later, and its card and banner say so" {
  tab = open_on(tuesday)
  tab.type("Viewing angle", "50")
  tab.type("Faces within", "400")
  expect names_in(tab, "ready")[..2] == ["Fern", "Cedar"]
  choose_room(tab, "Cedar")

  // From chair 5, the fan runs from the interpreter at 51.3° to the screen's far edge at 87.8°.
  expect drawn_as(tab, "viewer") == ["5"] and drawn_as(tab, "interpreter") == ["13"]
  expect verdict(tab) == "Take chair 5. Every speaker is within 3.9 m. You'd sit turned 70°."
  expect verdict(tab) == card_of(tab, "Cedar")

  tab.type("Faces within", "500")
  tab.type("People, with you", "8")
  tab.type("Start", "13:30")
  expect names_in(tab, "ready").size == 3 and names_in(tab, "ready")[2] == "Cedar"
}

test "the page opens on the next working day" {
  tab = open_blank_tab()
  tab.set_time_zone("UTC")
  tab.visit("/")
  expect tab.value("Day") == "{next_working_day(time.date(Clock.now()))}"
}
