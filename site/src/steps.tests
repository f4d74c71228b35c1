// Steps that the page tests share.
import test_tabs { BrowserTab, css, open_tab }

// The page as it opens, but on a known Monday.
pub fn open_finder() -> BrowserTab {
  tab = open_tab("/")
  tab.type("Day", "2027-01-11")
  tab
}

// The same on a Tuesday, when Cedar is free.
pub fn open_on_tuesday() -> BrowserTab {
  tab = open_tab("/")
  tab.type("Day", "2027-03-02")
  tab
}

// The same at 13:00, which the owner's cases about blinds, angles and names start from.
pub fn open_after_lunch() -> BrowserTab {
  tab = open_on_tuesday()
  tab.type("Start", "13:00")
  tab
}

pub fn names_in(tab: BrowserTab, group: Str) -> List<Text> { tab.texts(css(".{group} strong")) }

pub fn choose_room(tab: BrowserTab, name: Str) { tab.click(css("nav strong", text: name)) }

// The numbers on the large sketch's chairs that have this role.
pub fn drawn_as(tab: BrowserTab, role: Str) -> List<Text> {
  tab.texts(css("article .seat[data-role={role}] text"))
}

// The numbers of the chairs that are ringed on it.
pub fn ringed(tab: BrowserTab) -> List<Int> {
  List
    .filled_by(tab.count(css(".chair")), i => i + 1)
    .filter(number => tab.count(css(".chair.clear[aria-label=\"Try chair {number}\"]")) == 1)
}

// The start times that the strip gives this mark.
pub fn times(tab: BrowserTab, standing: Str) -> Text {
  tab.texts(css(".slots [data-standing={standing}]")).join(" ")
}

pub fn card_of(tab: BrowserTab, name: Str) -> Text {
  place = tab.texts(css("nav strong")).find(name) else panic("every room has a card")
  tab.texts(css("nav .summary"))[place]
}
