import test_tabs { BrowserTab, css }
import ../steps { choose_room, monday, open_on }

with test_tabs

fn drawn(tab: BrowserTab, aspect: Str) -> List<Text> {
  tab.texts(css(".figure[data-aspect={aspect}]")).sorted_by(number => number.to_int() else 0)
}

test "the faces against a bright window are silhouettes until its blind is closed" {
  tab = open_on(monday)
  choose_room(tab, "Birch")
  expect drawn(tab, "lit") == ["1", "2", "3", "4", "9", "10", "11"]
  tab.click("Close the east blind")
  expect drawn(tab, "silhouette") == ["2", "3", "4"]
}

test "each person is where the plan puts them, and the nearest are drawn last" {
  tab = open_on(monday)
  choose_room(tab, "Birch")

  // The speakers reach from 46.5° on her left to 61.2° on her right, so the picture spans 151.7°.
  // The interpreter is 29.7° to her right, and 403 cm away.
  expect tab.attribute(css(".figure[data-role=interpreter]"), "transform")
    == "translate(582.8 115) scale(0.843)"
  order = tab.texts(css(".figure"))
  expect order[..2].sorted() == ["1", "11"] and order[6] == "4"
}

test "the marks are her viewing angle apart, on either side of her gaze" {
  tab = open_on(monday)
  choose_room(tab, "Birch")

  // A degree is 5.93 units, and she looks 4.1° to the right of the picture's middle.
  expect tab.attribute(css(".angle"), "transform") == "translate(475 0)"
  expect tab.attribute(css(".angle path"), "d") == "M-178 250V14H178V250"
}

test "from the back of a full classroom, she sees the backs of the front row" {
  tab = open_on(monday)
  tab.type("People, with you", "15")
  choose_room(tab, "Gorse")
  tab.click("Try chair 13")

  // Only the interpreter turns round.
  expect tab.texts(css(".figure[data-role=interpreter]")) == ["8"]
  expect drawn(tab, "back") == ["5", "6", "7", "9", "10"]
  expect drawn(tab, "silhouette") == ["4"]
}
