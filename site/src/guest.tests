// The owner's cases for the spare chair, from the form to the page.
import test_tabs { BrowserTab, css }
import ./steps { choose_room, drawn_as, open_on, tuesday, verdict }

with test_tabs

// The rows of Who sits where that come after the attendees'.
fn last_rows(tab: BrowserTab) -> List<Text> {
  cells = tab.texts(css("dt, dd"))
  cells[cells.find_where(it => it is "Spare" | "Leave empty") else cells.size..]
}

fn message_lines(tab: BrowserTab) -> List<Text> {
  tab.click("Ask for this room")
  tab.click("Copy the message")
  (tab.copied() else panic("it was copied")).lines()[2..].map(line => "{line}")
}

fn expect_spare(tab: BrowserTab, number: Int) {
  expect drawn_as(tab, "spare") == ["{number}"]
  expect tab.texts(css("article .tag[data-role=spare]")) == ["Spare"]
  expect last_rows(tab)[..2] == ["Spare", "chair {number}"]
  expect message_lines(tab).filter(line => line.contains("one more"))
    == ["- If one more person comes to listen, they can take chair {number}."]
}

fn expect_no_spare(tab: BrowserTab) {
  expect not tab.screen().lower_ascii().contains("spare")
  expect tab.count(css("[data-role=spare]")) == 0
  if tab.is_visible("Ask for this room") {
    expect not message_lines(tab).any(line => line.contains("one more"))
  }
}

test "Cedar's spare is chair 8, which is no longer to be left empty" {
  tab = open_on(tuesday)
  choose_room(tab, "Cedar")
  expect drawn_as(tab, "viewer") == ["7"] and drawn_as(tab, "interpreter") == ["2"]
  expect_spare(tab, 8)
  expect last_rows(tab) == ["Spare", "chair 8", "Leave empty", "chairs 1, 3, 11 and 13"]
  expect message_lines(tab)[3..5] == [
    "- If one more person comes to listen, they can take chair 8.",
    "- Please leave chairs 1, 3, 11 and 13 empty.",
  ]
}

test "the printout has the mark and the row, and no other drawing shows the spare" {
  tab = open_on(tuesday)
  expect tab.count(css("nav [data-role=spare], .figure[data-chair='8']")) == 0
  expect tab.count(css("[aria-current=true] .seat[data-role=empty]")) == 5
  tab.set_printing(true)
  expect tab.texts(css("article .tag")) == ["You", "Interpreter", "Spare"]
  expect drawn_as(tab, "spare") == ["8"] and last_rows(tab)[..2] == ["Spare", "chair 8"]
}

test "Hazel's spare is chair 7, and Birch's is the lower of two that are as far" {
  tab = open_on(tuesday)
  choose_room(tab, "Hazel")
  expect_spare(tab, 7)
  choose_room(tab, "Birch")
  expect tab.is_checked("Close the east blind")
  expect_spare(tab, 5)
  expect last_rows(tab)[2..] == ["Leave empty", "chairs 7 and 8"]
}

test "a chair that she tries has a spare of its own" {
  tab = open_on(tuesday)
  choose_room(tab, "Cedar")
  tab.click("Try chair 4")
  expect verdict(tab).starts_with("Chair 4 works.")
  expect_spare(tab, 6)
  tab.click("Back to the suggestion")
  expect_spare(tab, 8)
}

test "the last empty chair is the spare, and a full room works without one" {
  tab = open_on(tuesday)
  tab.type("People, with you", "9")
  tab.type("Start", "13:00")
  choose_room(tab, "Birch")
  expect_spare(tab, 7)
  expect last_rows(tab) == ["Spare", "chair 7"]
  expect not message_lines(tab).any(line => line.contains("Please leave"))

  tab.type("People, with you", "10")
  expect verdict(tab).starts_with("Take chair")
  expect drawn_as(tab, "empty").is_empty() and last_rows(tab).is_empty()
  expect_no_spare(tab)
}

test "the message has the listeners, then the spare, and then what's left empty" {
  tab = open_on(tuesday)
  tab.type("People, with you", "8")
  tab.type("Who speaks", "2 others")
  choose_room(tab, "Fern")
  expect_spare(tab, 9)
  expect message_lines(tab)[3..6] == [
    "- Anyone else should take chair 3, 4, 5, 7 or 8.",
    "- If one more person comes to listen, they can take chair 9.",
    "- Please leave chair 2 empty.",
  ]
}

test "the spare is farthest from the screen even when that's off" {
  tab = open_on(tuesday, start: "13:00")
  for switch in ["There's a presentation", "Captions"] { tab.click(switch) }
  choose_room(tab, "Gorse")
  expect_spare(tab, 11)
  expect drawn_as(tab, "empty").has("16")
}

test "an attempt has no spare" {
  tab = open_on(tuesday)
  choose_room(tab, "Damson")
  expect tab.is_visible("What goes wrong in this attempt")
  expect_no_spare(tab)
  choose_room(tab, "Cedar")
  tab.click("Try chair 1")
  expect tab.is_visible("What goes wrong in this attempt")
  expect_no_spare(tab)
}

test "a chair that's empty so that she can see isn't spared" {
  tab = open_on(tuesday)

  // From chair 5, the four chairs along her side are in front of the screen.
  choose_room(tab, "Cedar")
  tab.click("Try chair 5")
  expect_spare(tab, 13)
  expect last_rows(tab)[2..] == ["Leave empty", "chairs 1, 2, 3 and 4"]

  choose_room(tab, "Fern")
  expect_no_spare(tab)
  expect last_rows(tab) == ["Leave empty", "chairs 1, 3 and 5"]
  expect message_lines(tab).has("- Please leave chairs 1, 3 and 5 empty.")
}
