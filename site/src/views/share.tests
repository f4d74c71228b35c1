import random
import test_tabs { BrowserTab, css, role, wait }
import time
import ../building { rooms }
import ../steps {
  choose_room, drawn_as, expect_spare, last_rows, message_lines, monday, open_on, tuesday,
}

with test_tabs

test "the message that's copied has the whole arrangement" {
  tab = open_on(monday)
  choose_room(tab, "Birch")
  tab.click("Ask for this room")
  tab.click("Copy the message")
  expect tab.copied() == """
    Could we meet in Birch on Monday, January 11, 2027, 9:30–10:30? I follow meetings by sight, and this seating lets me see everyone who speaks.

    - I'll sit in chair 6.
    - The interpreter needs chair 1.
    - Anyone who will speak should take chair 2, 3, 4, 9, 10 or 11.
    - If one more person comes to listen, they can take chair 5.
    - Please leave chairs 7 and 8 empty.
    - Please close the east blind.
    - Please show captions on the caption display.
    """
  expect tab.is_visible("The message is copied.") and tab.count(css(".message")) == 0
}

test "the message is for the chair that she tried, and there's none for one that doesn't work" {
  tab = open_on(monday)
  choose_room(tab, "Birch")
  tab.click("Try chair 7")
  tab.click("Ask for this room")
  expect tab.has_text(css(".message"), "I'll sit in chair 7.")
  tab.click("Close")
  tab.click("Try chair 1")
  expect not tab.is_visible("Ask for this room")
}

test "a room with no caption display is asked for captions on its screen" {
  tab = open_on(monday)
  tab.click("Ask for this room")
  expect tab.has_text(css(".message"), "Please show captions on the main screen.")
}

test "the message places listeners, and leaves out what she isn't using" {
  tab = open_on(monday)
  for switch in ["Interpreter", "Captions"] { tab.click(switch) }
  tab.type("People, with you", "5")
  tab.type("Who speaks", "2 others")
  choose_room(tab, "Elder")
  tab.click("Try chair 3")
  expect message_lines(tab) == [
    "- I'll sit in chair 3.",
    "- Anyone who will speak should take chair 2 or 4.",
    "- Anyone else should take chair 1 or 5.",
  ]
}

test "the message has the listeners, then the spare, and then what's left empty" {
  tab = open_on(tuesday)
  tab.type("People, with you", "8")
  tab.type("Who speaks", "2 others")
  choose_room(tab, "Fern")
  expect_spare(tab, 9)
  expect message_lines(tab)[3..6] == [
    "- Anyone else should take chair 3, 4, 5, 7 or 8.",
    "- If one more person comes to listen, they can take chair 9.",
    "- Please leave chair 2 empty.",
  ]
}

// Whether Ask for this room, Print and the prompt for a day are each showing.
fn on_offer(tab: BrowserTab) -> List<Bool> {
  ["Ask for this room", "Print", "Choose a day."].map(label => tab.is_visible(label))
}

test "while Day is empty, she's asked for one, and can't ask for the room or print it" {
  tab = open_on(monday)
  tab.type("Day", "2027-02-03")
  expect on_offer(tab) == [true, true, false]
  tab.type("Day", "")
  expect on_offer(tab) == [false, false, true]
  tab.type("Day", "2027-03-03")
  expect on_offer(tab) == [true, true, false]
  tab.click("Ask for this room")
  expect tab.has_text(css(".message"), "Could we meet in Fern on Wednesday, March 3, 2027,")
}

test "31 February isn't taken for the last real date that she typed" {
  tab = open_on(monday)

  // A date takes single keys only in a real browser. These are in month, day and year order.
  expect tab.bounding_box("Day").width > 0.0
  tab.focus("Day")
  for key in ["left", "left", "0", "2", "3"] { tab.press(key) }
  expect tab.value("Day") == "2027-02-03" and on_offer(tab) == [true, true, false]
  tab.press("1")
  expect on_offer(tab) == [false, false, true]

  // A room that doesn't work has no buttons to replace, but its results are just as stale.
  choose_room(tab, "Elder")
  expect on_offer(tab) == [false, false, true]
}

const month_names: List<Text> = [
  "January", "February", "March", "April", "May", "June", "July", "August", "September", "October",
  "November", "December",
]

// The day that the form shows, as the message should give it. Its year has to have four digits.
fn day_on_form(tab: BrowserTab) -> Text? {
  day = try time.Date.parse(tab.value("Day"))
  if not (1000 <= day.year <= 9999) { return none }
  "{month_names[day.month - 1]} {day.day}, {day.year},"
}

const date_keys: List<Text> = ["left", "right", "up", "down", "backspace", "0", "1", "2", "3", "9"]

test "whatever she does to Day, a message is offered just for the day that the form shows" {
  set_time_limit(120s)
  tab = open_on(monday)

  // Birch works at this hour on any day. A date takes single keys only in a real browser.
  tab.type("Start", "16:30")
  choose_room(tab, "Birch")
  expect tab.bounding_box("Day").width > 0.0

  var dice = random.new(1), with_day = 0, without_day = 0
  for _ in 0..120 {
    match dice.below(10) {
      // One key from either of these can give a day that the month doesn't have.
      0 => tab.type("Day", "2027-01-31")
      1 => tab.type("Day", "2028-02-29")
      2 => tab.click("Captions")
      else => tab.press_in("Day", date_keys[dice.below(date_keys.size)])
    }

    day = day_on_form(tab) else {
      expect on_offer(tab) == [false, false, true]
      without_day += 1
      continue
    }

    expect on_offer(tab) == [true, true, false] and tab.has_text(css(".when"), day)
    with_day += 1
    if dice.below(4) == 0 {
      tab.click("Ask for this room")
      expect tab.has_text(css(".message"), day)
      tab.click("Close")
    }
  }

  expect with_day > 20 and without_day > 20
}

test "the sketch is printed whole, though she has zoomed in on it" {
  tab = open_on(monday)
  tab.click("Zoom in")
  wait(1s)
  tab.set_printing(true)
  expect tab.bounding_box(css("article .walls")).width <= tab.bounding_box(css(".drawing")).width
}

// Where each chair is printed, from the corner of the room's part of the page.
fn printed_chairs(tab: BrowserTab) -> List<(F64, F64)> {
  tab.set_printing(true)
  frame = tab.bounding_box(css(".drawing"))
  chairs = tab.bounding_boxes(css("article .seat"))
  tab.set_printing(false)
  for it in chairs {
    expect frame.x <= it.x and it.x + it.width <= frame.x + frame.width
    expect frame.y <= it.y and it.y + it.height <= frame.y + frame.height
  }

  chairs.map(it => ((it.x - frame.x).round(), (it.y - frame.y).round()))
}

test "every room prints all of its chairs, however she has moved its sketch" {
  set_time_limit(120s)
  tab = open_on(monday)
  tab.resize(720, 1000)
  for plan in rooms {
    choose_room(tab, plan.name)
    untouched = printed_chairs(tab)
    expect untouched.size == plan.chairs.size
    for key in ["+", "left", "+", "down"] {
      tab.press_in(role(:group, "Seating sketch"), key)
      wait(300ms)
      expect printed_chairs(tab) == untouched
    }
  }
}

test "the printout has what the organizer needs, and not the form, the list or the buttons" {
  tab = open_on(monday)
  choose_room(tab, "Birch")
  left_out = [css(".questions"), css("nav"), css(".slots"), css(".hint"), css("button")]
  expect left_out.all(target => tab.is_visible(target))

  tab.set_printing(true)
  expect not left_out.any(target => tab.is_visible(target))
  expect tab.texts(css("article h2, .when, .verdict, dd")) == [
    "Birch",
    "Monday, January 11, 2027, 9:30–10:30",
    "Close the east blind, then take chair 6.",
    "chair 6",
    "chair 1",
    "chairs 2, 3, 4, 9, 10 and 11",
    "chair 5",
    "chairs 7 and 8",
  ]
}

test "the printout has the mark and the row, and no other drawing shows the spare" {
  tab = open_on(tuesday)
  expect tab.count(css("nav [data-role=spare], .figure[data-chair='8']")) == 0
  expect tab.count(css("[aria-current=true] .seat[data-role=empty]")) == 5
  tab.set_printing(true)
  expect tab.texts(css("article .tag")) == ["You", "Interpreter", "Spare"]
  expect drawn_as(tab, "spare") == ["8"] and last_rows(tab)[..2] == ["Spare", "chair 8"]
}
