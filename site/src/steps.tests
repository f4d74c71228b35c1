// Steps that the page tests share.
import test_tabs { BrowserTab, css, open_tab }

// Cedar is booked on a Monday morning, and is free on a Tuesday. Nothing is booked on a Sunday.
pub const monday = "2027-01-11"
pub const tuesday = "2027-03-02"
pub const sunday = "2027-01-10"

// The page as it opens, but on a known day. The meeting is at 9:30 unless `start` says otherwise.
pub fn open_on(day: Str, start: Str? = none) -> BrowserTab {
  tab = open_tab("/")
  tab.type("Day", day)
  if start is some(time) { tab.type("Start", time) }
  tab
}

pub fn names_in(tab: BrowserTab, group: Str) -> List<Text> { tab.texts(css(".{group} strong")) }

pub fn card_of(tab: BrowserTab, name: Str) -> Text {
  place = tab.texts(css("nav strong")).find(name) else panic("every room has a card")
  tab.texts(css("nav .summary"))[place]
}

pub fn choose_room(tab: BrowserTab, name: Str) { tab.click(css("nav strong", text: name)) }

// What the open room's banner says.
pub fn verdict(tab: BrowserTab) -> Text {
  [only] = tab.texts(css(".verdict")) else panic("the page has one banner")
  only
}

// The lines of Why it works.
pub fn why_it_works(tab: BrowserTab) -> List<Text> { tab.texts(css(".assurances li")) }

// The lines of What goes wrong in this attempt.
pub fn what_goes_wrong(tab: BrowserTab) -> List<Text> { tab.texts(css(".problems li")) }

// The rows of Who sits where that come after the attendees'.
pub fn last_rows(tab: BrowserTab) -> List<Text> {
  cells = tab.texts(css("dt, dd"))
  cells[cells.find_where(it => it is "Spare" | "Leave empty") else cells.size..]
}

// The numbers on the large sketch's chairs that have this role.
pub fn drawn_as(tab: BrowserTab, role: Str) -> List<Text> {
  tab.texts(css("article .seat[data-role={role}] text"))
}

// Her chair, and then the interpreters'.
pub fn her_and_interpreters(tab: BrowserTab) -> List<Text> {
  drawn_as(tab, "viewer") + drawn_as(tab, "interpreter")
}

// The numbers of the chairs that are ringed on it.
pub fn ringed(tab: BrowserTab) -> List<Int> {
  List
    .filled_by(tab.count(css(".chair")), i => i + 1)
    .filter(number => tab.count(css(".chair.clear[aria-label=\"Try chair {number}\"]")) == 1)
}

// The start times that the strip gives this mark.
pub fn times(tab: BrowserTab, standing: Str) -> Text {
  tab.texts(css(".slots [data-standing={standing}]")).join(" ")
}

// Copies the message, and returns the points that follow its opening.
pub fn message_lines(tab: BrowserTab) -> List<Text> {
  tab.click("Ask for this room")
  tab.click("Copy the message")
  (tab.copied() else panic("it was copied")).lines()[2..].map(line => "{line}")
}

// The sketch, Who sits where and the message all name this chair as the spare.
pub fn expect_spare(tab: BrowserTab, number: Int) {
  expect drawn_as(tab, "spare") == ["{number}"]
  expect tab.texts(css("article .tag[data-role=spare]")) == ["Spare"]
  expect last_rows(tab)[..2] == ["Spare", "chair {number}"]
  expect message_lines(tab).filter(line => line.contains("one more"))
    == ["- If one more person comes to listen, they can take chair {number}."]
}

pub fn expect_no_spare(tab: BrowserTab) {
  expect not tab.screen().lower_ascii().contains("spare")
  expect tab.count(css("[data-role=spare]")) == 0
  if tab.is_visible("Ask for this room") {
    expect not message_lines(tab).any(line => line.contains("one more"))
  }
}
