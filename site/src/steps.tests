// Steps that the page tests share.
import test_tabs { BrowserTab, css, open_tab }

// The page as it opens, but on a known Monday.
pub fn open_finder() -> BrowserTab {
  tab = open_tab("/")
  tab.type("Day", "2027-01-11")
  tab
}

pub fn names_in(tab: BrowserTab, group: Str) -> List<Text> { tab.texts(css(".{group} strong")) }
