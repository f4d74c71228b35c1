import test_tabs { css }
import ../steps {
  card_of, choose_room, drawn_as, monday, open_on, tuesday, verdict, what_goes_wrong, why_it_works,
}

with test_tabs

test "the notes give each chair's part, and the figures behind the verdict" {
  tab = open_on(monday)
  choose_room(tab, "Birch")
  expect tab.texts(css("dt")) == ["You", "Interpreter", "Speakers", "Spare", "Leave empty"]
  expect tab.texts(css("dd"))
    == ["chair 6", "chair 1", "chairs 2, 3, 4, 9, 10 and 11", "chair 5", "chairs 7 and 8"]

  // The interpreter is 200 cm across and 350 cm ahead, which is 403 cm, and reaches 44.4° from
  // the screen's far edge. Both figures are rounded up.
  expect why_it_works(tab) == [
    "You have a clear view of all 6 speakers, the interpreter, the presentation and the captions.",
    "It takes 45° of your 60° to see the interpreter, the presentation and the captions.",
    "The farthest face that you need is 4.1 m away, and your limit is 5.0 m.",
    "No face that you need is in shadow or against a bright window.",
  ]
}

test "the notes leave out what she isn't using" {
  tab = open_on(monday)
  for switch in ["Interpreter", "Captions", "There's a presentation"] { tab.click(switch) }
  tab.type("Who speaks", "1 other")
  expect tab.texts(css("dt")) == ["You", "Speakers", "Listeners", "Spare", "Leave empty"]
  lines = why_it_works(tab)
  expect lines.size == 4 and lines[0] == "You have a clear view of the speaker."
  expect lines[3] == "You'd see the speaker in chair 2 from the side."
  expect tab.count(css("article .wedge")) == 0
}

test "a room that's ruled out shows an attempt, and what's wrong with it" {
  tab = open_on(monday)
  choose_room(tab, "Damson")
  expect tab.texts(css("[aria-current=true] .summary"))
    == ["It's free, but a pillar gets in the way."]
  expect what_goes_wrong(tab) == ["Behind a pillar: the presentation and the captions."]
  expect tab.count(css("article .sightline.spoiled")) == 2
  expect tab.count(css(".assurances")) == 0
}

test "an angle that's too narrow is named as the obstacle" {
  tab = open_on(monday)
  tab.type("People, with you", "2")
  tab.type("Viewing angle", "30")
  choose_room(tab, "Elder")
  expect tab.texts(css("[aria-current=true] .summary"))
    == ["It's free, but your viewing angle is too narrow."]
  expect tab.count(css("article .wedge.spoiled")) == 1
}

test "Damson's pillars aren't blamed on the people, who could all stay" {
  tab = open_on(monday)
  tab.type("Who speaks", "5 others")
  choose_room(tab, "Damson")
  expect verdict(tab) == "It's free, but a pillar gets in the way."
  expect what_goes_wrong(tab) == ["Behind a pillar: the presentation and the captions."]
}

test "the distances aren't blamed where only a wider angle would help" {
  tab = open_on(monday, start: "11:00")
  tab.type("Viewing angle", "40")
  tab.type("Faces within", "800")
  choose_room(tab, "Birch")
  expect verdict(tab) == "It's free, but your viewing angle is too narrow."
  tab.type("Faces within", "350")
  expect verdict(tab) == "It's free, but your viewing angle is too narrow."
  tab.type("Viewing angle", "110")
  expect verdict(tab).starts_with("Take chair")
}

test "an attempt that hides one of the interpreter's hands says so" {
  tab = open_on(tuesday)
  tab.type("People, with you", "3")
  tab.type("Start", "13:30")
  tab.type("Viewing angle", "90")
  choose_room(tab, "Hazel")
  tab.click("Try chair 12")
  expect what_goes_wrong(tab)[0] == "Partly behind someone, so a hand is hidden: the interpreter."
  expect tab.count(css("article .spoiled[data-to=interpreter]")) == 1
}

test "the notes say which speakers she'd see from the side, if any" {
  tab = open_on(tuesday)
  choose_room(tab, "Cedar")
  expect why_it_works(tab).size == 4 and not tab.has_text(css(".notes"), "from the side")

  tab.type("People, with you", "11")
  tab.type("Start", "13:30")
  tab.click("Interpreter")
  choose_room(tab, "Birch")
  expect drawn_as(tab, "viewer") == ["6"]
  expect why_it_works(tab)[4..] == ["You'd see the speakers in chairs 5 and 7 from the side."]
}

test "an attempt takes no wider an angle than the lowest step that would do" {
  tab = open_on(tuesday, start: "13:00")
  tab.click("Two interpreters")
  tab.type("Viewing angle", "50")
  choose_room(tab, "Birch")
  expect card_of(tab, "Birch") == "It's free, but your viewing angle is too narrow."
  expect drawn_as(tab, "interpreter") == ["1", "2"]

  things = "both interpreters, the presentation and the captions"
  expect what_goes_wrong(tab) == ["Wider than your 50°: it takes 53° to see {things}."]
  for (chair, degrees) in [(7, 53), (5, 67)] {
    tab.click("Try chair {chair}")
    expect what_goes_wrong(tab) == ["Wider than your 50°: it takes {degrees}° to see {things}."]
  }
}

test "an attempt gives the whole of an angle that's over 180°" {
  tab = open_on(tuesday, start: "13:00")
  tab.type("People, with you", "4")
  tab.click("Two interpreters")
  choose_room(tab, "Alder")
  tab.click("Try chair 1")
  expect drawn_as(tab, "interpreter") == ["2", "8"]
  expect what_goes_wrong(tab).last()
    == "Wider than your 60°: it takes 254° to see both interpreters, the presentation and the captions."
}
