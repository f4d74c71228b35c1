import test_tabs { css }
import ../steps {
  card_of, choose_room, drawn_as, expect_no_spare, expect_spare, last_rows, message_lines, monday,
  open_on, tuesday, verdict, what_goes_wrong, why_it_works,
}

with test_tabs

test "the notes give each chair's part, and the figures behind the verdict" {
  tab = open_on(monday)
  choose_room(tab, "Birch")
  expect tab.texts(css("dt")) == ["You", "Interpreter", "Speakers", "Spare", "Leave empty"]
  expect tab.texts(css("dd"))
    == ["chair 6", "chair 1", "chairs 2, 3, 4, 9, 10 and 11", "chair 5", "chairs 7 and 8"]

  // The interpreter is 200 cm across and 350 cm ahead, which is 403 cm, and reaches 44.4° from
  // the screen's far edge. Both figures are rounded up.
  expect why_it_works(tab) == [
    "You have a clear view of all 6 speakers, the interpreter, the presentation and the captions.",
    "It takes 45° of your 60° to see the interpreter, the presentation and the captions.",
    "The farthest face that you need is 4.1 m away, and your limit is 5.0 m.",
    "No face that you need is in shadow or against a bright window.",
  ]
}

test "the notes leave out what she isn't using" {
  tab = open_on(monday)
  for switch in ["Interpreter", "Captions", "There's a presentation"] { tab.click(switch) }
  tab.type("Who speaks", "1 other")
  expect tab.texts(css("dt")) == ["You", "Speakers", "Listeners", "Spare", "Leave empty"]
  lines = why_it_works(tab)
  expect lines.size == 4 and lines[0] == "You have a clear view of the speaker."
  expect lines[3] == "You'd see the speaker in chair 2 from the side."
  expect tab.count(css("article .wedge")) == 0
}

test "Cedar's spare is chair 8, which is no longer to be left empty" {
  tab = open_on(tuesday)
  choose_room(tab, "Cedar")
  expect drawn_as(tab, "viewer") == ["7"] and drawn_as(tab, "interpreter") == ["2"]
  expect_spare(tab, 8)
  expect last_rows(tab) == ["Spare", "chair 8", "Leave empty", "chairs 1, 3, 11 and 13"]
  expect message_lines(tab)[3..5] == [
    "- If one more person comes to listen, they can take chair 8.",
    "- Please leave chairs 1, 3, 11 and 13 empty.",
  ]
}

test "Hazel's spare is chair 7, and Birch's is the lower of two that are as far" {
  tab = open_on(tuesday)
  choose_room(tab, "Hazel")
  expect_spare(tab, 7)
  choose_room(tab, "Birch")
  expect tab.is_checked("Close the east blind")
  expect_spare(tab, 5)
  expect last_rows(tab)[2..] == ["Leave empty", "chairs 7 and 8"]
}

test "the last empty chair is the spare, and a full room works without one" {
  tab = open_on(tuesday)
  tab.type("People, with you", "9")
  tab.type("Start", "13:00")
  choose_room(tab, "Birch")
  expect_spare(tab, 7)
  expect last_rows(tab) == ["Spare", "chair 7"]
  expect not message_lines(tab).any(line => line.contains("Please leave"))

  tab.type("People, with you", "10")
  expect verdict(tab).starts_with("Take chair")
  expect drawn_as(tab, "empty").is_empty() and last_rows(tab).is_empty()
  expect_no_spare(tab)
}

test "the spare is farthest from the screen even when that's off" {
  tab = open_on(tuesday, start: "13:00")
  for switch in ["There's a presentation", "Captions"] { tab.click(switch) }
  choose_room(tab, "Gorse")
  expect_spare(tab, 11)
  expect drawn_as(tab, "empty").has("16")
}

test "a chair that's empty so that she can see isn't spared" {
  tab = open_on(tuesday)

  // From chair 5, the four chairs along her side are in front of the screen.
  choose_room(tab, "Cedar")
  tab.click("Try chair 5")
  expect_spare(tab, 13)
  expect last_rows(tab)[2..] == ["Leave empty", "chairs 1, 2, 3 and 4"]

  choose_room(tab, "Fern")
  expect_no_spare(tab)
  expect last_rows(tab) == ["Leave empty", "chairs 1, 3 and 5"]
  expect message_lines(tab).has("- Please leave chairs 1, 3 and 5 empty.")
}

test "a room that's ruled out shows an attempt, and what's wrong with it" {
  tab = open_on(monday)
  choose_room(tab, "Damson")
  expect tab.texts(css("[aria-current=true] .summary"))
    == ["It's free, but a pillar gets in the way."]
  expect what_goes_wrong(tab) == ["Behind a pillar: the presentation and the captions."]
  expect tab.count(css("article .sightline.spoiled")) == 2
  expect tab.count(css(".assurances")) == 0
}

test "an angle that's too narrow is named as the obstacle" {
  tab = open_on(monday)
  tab.type("People, with you", "2")
  tab.type("Viewing angle", "30")
  choose_room(tab, "Elder")
  expect tab.texts(css("[aria-current=true] .summary"))
    == ["It's free, but your viewing angle is too narrow."]
  expect tab.count(css("article .wedge.spoiled")) == 1
}

test "Damson's pillars aren't blamed on the people, who could all stay" {
  tab = open_on(monday)
  tab.type("Who speaks", "5 others")
  choose_room(tab, "Damson")
  expect verdict(tab) == "It's free, but a pillar gets in the way."
  expect what_goes_wrong(tab) == ["Behind a pillar: the presentation and the captions."]
}

test "the distances aren't blamed where only a wider angle would help" {
  tab = open_on(monday, start: "11:00")
  tab.type("Viewing angle", "40")
  tab.type("Faces within", "800")
  choose_room(tab, "Birch")
  expect verdict(tab) == "It's free, but your viewing angle is too narrow."
  tab.type("Faces within", "350")
  expect verdict(tab) == "It's free, but your viewing angle is too narrow."
  tab.type("Viewing angle", "110")
  expect verdict(tab).starts_with("Take chair")
}

test "where it would take blinds on two walls, the card names one, and the attempt both" {
  tab = open_on(tuesday, start: "10:30")
  tab.type("People, with you", "8")
  tab.click("I sign")
  expect card_of(tab, "Fern") == "It's free, but the east window has no blind."
  choose_room(tab, "Fern")
  expect what_goes_wrong(tab) == [
    "Against the bright east window: the speakers in chairs 2, 3 and 4.",
    "The interpreter can't see you: you'd be seen against the bright south window.",
  ]
}

test "an attempt that hides one of the interpreter's hands says so" {
  tab = open_on(tuesday)
  tab.type("People, with you", "3")
  tab.type("Start", "13:30")
  tab.type("Viewing angle", "90")
  choose_room(tab, "Hazel")
  tab.click("Try chair 12")
  expect what_goes_wrong(tab)[0] == "Partly behind someone, so a hand is hidden: the interpreter."
  expect tab.count(css("article .spoiled[data-to=interpreter]")) == 1
}

test "the notes say which speakers she'd see from the side, if any" {
  tab = open_on(tuesday)
  choose_room(tab, "Cedar")
  expect why_it_works(tab).size == 4 and not tab.has_text(css(".notes"), "from the side")

  tab.type("People, with you", "11")
  tab.type("Start", "13:30")
  tab.click("Interpreter")
  choose_room(tab, "Birch")
  expect drawn_as(tab, "viewer") == ["6"]
  expect why_it_works(tab)[4..] == ["You'd see the speakers in chairs 5 and 7 from the side."]
}

test "an attempt takes no wider an angle than the lowest step that would do" {
  tab = open_on(tuesday, start: "13:00")
  tab.click("Two interpreters")
  tab.type("Viewing angle", "50")
  choose_room(tab, "Birch")
  expect card_of(tab, "Birch") == "It's free, but your viewing angle is too narrow."
  expect drawn_as(tab, "interpreter") == ["1", "2"]

  things = "both interpreters, the presentation and the captions"
  expect what_goes_wrong(tab) == ["Wider than your 50°: it takes 53° to see {things}."]
  for (chair, degrees) in [(7, 53), (5, 67)] {
    tab.click("Try chair {chair}")
    expect what_goes_wrong(tab) == ["Wider than your 50°: it takes {degrees}° to see {things}."]
  }
}

test "where no step of the slider would do, the attempt gives the angle that it takes" {
  tab = open_on(tuesday, start: "13:00")
  tab.type("People, with you", "2")
  tab.click("Two interpreters")
  choose_room(tab, "Birch")
  tab.click("Try chair 1")

  things = "both interpreters, the presentation and the captions"
  for angle in ["60", "110"] {
    tab.type("Viewing angle", angle)
    expect drawn_as(tab, "interpreter") == ["10", "11"]
    expect what_goes_wrong(tab) == ["Wider than your {angle}°: it takes 116° to see {things}."]
  }
}

test "an attempt gives the whole of an angle that's over 180°" {
  tab = open_on(tuesday, start: "13:00")
  tab.type("People, with you", "4")
  tab.click("Two interpreters")
  choose_room(tab, "Alder")
  tab.click("Try chair 1")
  expect drawn_as(tab, "interpreter") == ["2", "8"]
  expect what_goes_wrong(tab).last()
    == "Wider than your 60°: it takes 254° to see both interpreters, the presentation and the captions."
}
