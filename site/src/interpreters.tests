// The owner's cases for seating interpreters, from the form to the page.
import test_tabs { BrowserTab, css }
import ./steps {
  card_of, choose_room, drawn_as, names_in, open_on, ringed, times, tuesday, verdict,
  what_goes_wrong, why_it_works,
}

with test_tabs

// Her chair, and then the interpreters'.
fn placed(tab: BrowserTab) -> List<Text> { drawn_as(tab, "viewer") + drawn_as(tab, "interpreter") }

test "the interpreter sits no farther off than they need to, and nor do the speakers" {
  tab = open_on(tuesday)
  expect names_in(tab, "ready") == ["Cedar", "Fern", "Hazel"]
  expect names_in(tab, "with-blinds") == ["Birch"]
  expect card_of(tab, "Birch") == "Close the east blind, then take chair 6."
  expect card_of(tab, "Cedar") == "Take chair 7. Every speaker is within 4.2 m."
  expect placed(tab) is ["7", "2" | "12"]
  choose_room(tab, "Fern")
  expect placed(tab) == ["4", "11"]

  tab.click("Interpreter")
  expect names_in(tab, "ready")[0] == "Cedar"
  expect card_of(tab, "Cedar") == "Take chair 7. Every speaker is within 2.7 m."
}

test "while she signs, a chair against a bright window doesn't work, and she's marked in it" {
  tab = open_on(tuesday)
  seen = "The interpreter has a clear, well-lit view of you."
  choose_room(tab, "Fern")
  expect ringed(tab) == [2, 3, 4] and not why_it_works(tab).has(seen)

  tab.click("I sign")
  expect names_in(tab, "ready") == ["Cedar", "Fern", "Hazel"]
  expect names_in(tab, "with-blinds") == ["Birch"]
  expect ringed(tab) == [4] and placed(tab) == ["4", "2"]
  expect why_it_works(tab).has(seen) and tab.count(css(".unseen")) == 0

  tab.click("Try chair 3")
  expect verdict(tab) == "Chair 3 doesn't work, however the others sit."
  expect what_goes_wrong(tab)
    == ["The interpreter can't see you: you'd be seen against the bright east window."]
  expect tab.texts(css("article .unseen")) == ["You, unseen"]
  expect tab.attribute(css("article .unseen circle"), "cx") == tab.attribute("Try chair 3", "cx")
  expect tab.attribute(css("article .unseen circle"), "cy") == tab.attribute("Try chair 3", "cy")
}

test "a blind is closed just so that she can be seen, on the shortlist and on the strip" {
  tab = open_on(tuesday)
  tab.type("People, with you", "8")
  tab.type("Start", "13:00")
  expect names_in(tab, "ready") == ["Fern", "Hazel", "Birch", "Cedar"]
  choose_room(tab, "Cedar")
  expect times(tab, "with_blinds") == ""

  tab.click("I sign")
  expect names_in(tab, "ready") == ["Hazel", "Birch"]
  expect card_of(tab, "Cedar") == "Close the south blind, then take chair 7."
  expect card_of(tab, "Fern") == "It's free, but the south window has no blind."
  expect times(tab, "with_blinds") == "10:00 10:30 11:00 11:30 12:00 12:30 13:00 13:30 14:00 14:30"
  expect times(tab, "ready") == "8:00 8:30 9:00 9:30 15:00 15:30 16:00 16:30 17:00 17:30"
}

test "two interpreters each have a chair, in every room that has a place for both" {
  tab = open_on(tuesday)
  tab.click("Two interpreters")
  expect names_in(tab, "ready")[..2] == ["Cedar", "Hazel"]
  expect placed(tab) == ["7", "2", "12"] and ringed(tab) == [4, 5, 7, 9, 10]
  expect why_it_works(tab)[..2] == [
    "You have a clear view of all 6 speakers, both interpreters, the presentation and the captions.",
    "It takes 38° of your 60° to see both interpreters, the presentation and the captions.",
  ]

  tab.click("Ask for this room")
  expect tab.has_text(css(".message"), "The interpreters need chairs 2 and 12.")
  tab.click("Close")

  choose_room(tab, "Hazel")
  expect placed(tab) == ["9", "1", "17"]
  choose_room(tab, "Birch")
  expect card_of(tab, "Birch") == "Close the east blind, then take chair 6."
  expect placed(tab) == ["6", "1", "2"]
  expect card_of(tab, "Fern") == "It's free, but the east window has no blind."
  expect card_of(tab, "Alder") == "It has 8 chairs, and you need 9."
}

test "both interpreters are in each drawing, and on the printout" {
  tab = open_on(tuesday)
  tab.click("Two interpreters")
  expect tab.count(css("[aria-current=true] .seat[data-role=interpreter]")) == 2
  expect tab.count(css("article [data-to=interpreter]")) == 2
  expect tab.texts(css(".figure[data-role=interpreter][data-aspect=lit]")).sorted() == ["12", "2"]

  // They're evenly on either side of the screen, so she looks due west.
  expect tab.attribute(css("article .wedge"), "transform") == "translate(685 240) rotate(-90.0)"

  tab.set_printing(true)
  expect tab.texts(css("article .tag")) == ["You", "Interpreter", "Interpreter", "Spare"]
  expect tab.texts(css("dt, dd"))[..4] == ["You", "chair 7", "Interpreters", "chairs 2 and 12"]
}

test "a long meeting gets two interpreters, and both can see her sign" {
  tab = open_on(tuesday)
  advice = "Meetings over an hour usually need two interpreters."
  tab.type("Start", "13:00")
  expect not tab.is_visible(advice)
  tab.type("Length", "2 hours")
  expect tab.is_visible(advice)
  tab.click("Two interpreters")
  expect not tab.is_visible(advice)
  expect names_in(tab, "ready") == ["Cedar", "Birch", "Hazel"] and placed(tab) == ["10", "1", "2"]

  tab.click("I sign")
  expect names_in(tab, "ready") == ["Birch", "Hazel"] and names_in(tab, "with-blinds") == ["Cedar"]
  choose_room(tab, "Cedar")
  expect card_of(tab, "Cedar") == "Close the south blind, then take chair 7."
  expect placed(tab) == ["7", "2", "12"]
  expect why_it_works(tab).has("Both interpreters have a clear, well-lit view of you.")
}

test "while she signs, she can't sit in Gorse's dark corner" {
  tab = open_on(tuesday, start: "13:00")
  for switch in ["There's a presentation", "Captions"] { tab.click(switch) }
  choose_room(tab, "Gorse")
  expect ringed(tab) == [1, 2, 3, 4]
  tab.click("I sign")
  expect ringed(tab) == [1, 2, 3]
  tab.click("Try chair 4")
  expect what_goes_wrong(tab) == ["The interpreter can't see you: you'd be in shadow."]
}

test "a chair is left empty where a speaker would cover part of her" {
  tab = open_on(tuesday)
  tab.type("People, with you", "3")
  tab.type("Start", "13:00")
  for switch in ["Captions", "I sign"] { tab.click(switch) }
  choose_room(tab, "Hazel")
  expect placed(tab) == ["7", "2"] and drawn_as(tab, "empty").has("6")
}

test "older saved needs are kept, and both switches wait unseen while Interpreter is off" {
  tab = open_on(tuesday)
  tab.store(
    :local,
    "needs",
    `{"has_interpreter":true,"has_captions":false,"angle":"deg_50","reach":400}`,
  )
  tab.reload()
  tab.type("Day", tuesday)
  expect tab.texts(css(".needs b")) == ["50°", "4.0 m"]
  expect not tab.is_checked("Captions") and not tab.is_checked("I sign")

  tab.click("Interpreter")
  unaided = tab.screen()
  for switch in ["Interpreter", "I sign", "Two interpreters", "Interpreter"] { tab.click(switch) }
  expect not tab.is_visible("I sign") and not tab.is_visible("Two interpreters")
  expect card_of(tab, "Elder") == "It has 5 chairs, and you need 7."
  expect tab.screen() == unaided

  tab.click("Interpreter")
  expect tab.is_checked("I sign") and tab.is_checked("Two interpreters")
  expect card_of(tab, "Elder") == "It has 5 chairs, and you need 9."
  tab.reload()
  expect tab.is_checked("I sign") and not tab.is_checked("Two interpreters")
}
