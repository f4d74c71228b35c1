import test_tabs { css }
import ../steps { card_of, choose_room, monday, names_in, open_on, times, tuesday, verdict }

with test_tabs

test "the strip follows the sun and the diary, for the whole length of the meeting" {
  tab = open_on(monday)
  choose_room(tab, "Birch")

  // The sun leaves the east side at 11:00, and the room is booked from 14:00 to 16:00.
  expect times(tab, "with_blinds") == "8:00 8:30 9:00 9:30 10:00 10:30"
  expect times(tab, "booked") == "13:30 14:00 14:30 15:00 15:30"
  expect times(tab, "ready") == "11:00 11:30 12:00 12:30 13:00 16:00 16:30 17:00 17:30"
  tab.type("Length", "2 hours")
  expect times(tab, "booked") == "12:30 13:00 13:30 14:00 14:30 15:00 15:30"
}

test "a blind is closed just so that she can be seen, on the shortlist and on the strip" {
  tab = open_on(tuesday)
  tab.type("People, with you", "8")
  tab.type("Start", "13:00")
  expect names_in(tab, "ready") == ["Fern", "Hazel", "Birch", "Cedar"]
  choose_room(tab, "Cedar")
  expect times(tab, "with_blinds") == ""

  tab.click("I sign")
  expect names_in(tab, "ready") == ["Hazel", "Birch"]
  expect card_of(tab, "Cedar") == "Close the south blind, then take chair 7."
  expect card_of(tab, "Fern") == "It's free, but the south window has no blind."
  expect times(tab, "with_blinds") == "10:00 10:30 11:00 11:30 12:00 12:30 13:00 13:30 14:00 14:30"
  expect times(tab, "ready") == "8:00 8:30 9:00 9:30 15:00 15:30 16:00 16:30 17:00 17:30"
}

test "choosing a time moves the meeting, and keeps the room open" {
  tab = open_on(monday)
  tab.click("10:30, doesn't work")
  expect tab.texts(css("article h2")) == ["Fern"]
  expect tab.value("Start") == "630"
  expect tab.texts(css(".slots [aria-current=true]")) == ["10:30"]
}

test "a booked room offers its nearest time that works" {
  tab = open_on(monday)
  choose_room(tab, "Cedar")
  tab.click("Move to 8:30")
  expect verdict(tab).starts_with("Take chair")

  // 8:30 and 11:00 are both free, and the later is now the nearer.
  tab.type("Start", "10:00")
  expect tab.is_visible("Move to 11:00")
}

test "a room that never works says so" {
  tab = open_on(monday)
  choose_room(tab, "Elder")
  expect tab.is_visible("It doesn't work at any time that day.")
}

test "a time that works opens on a chair that works, and not on one that she was trying" {
  tab = open_on(monday)
  choose_room(tab, "Birch")
  tab.click("Try chair 1")
  tab.click("12:00, works")
  expect verdict(tab).starts_with("Take chair")
}
