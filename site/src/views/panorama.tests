import test_tabs { BrowserTab, css }
import ../steps { choose_room, open_finder }

with test_tabs

fn drawn(tab: BrowserTab, aspect: Str) -> List<Text> {
  tab.texts(css(".figure[data-aspect={aspect}]")).sorted()
}

test "the faces against a bright window are silhouettes until its blind is closed" {
  tab = open_finder()
  choose_room(tab, "Birch")
  expect drawn(tab, "lit") == ["1", "3", "4", "5", "7", "8", "9"]
  tab.click("Close the east blind")
  expect drawn(tab, "silhouette") == ["3", "4", "5"]
}

test "each person is where the plan puts them, and the nearest are drawn last" {
  tab = open_finder()
  choose_room(tab, "Birch")

  // Her neighbors are 90° to each side, so the picture spans 224°. The interpreter is 29.7° to her
  // right, and 403 cm away.
  expect tab.attribute(css(".figure[data-role=interpreter]"), "transform")
    == "translate(569.5 115) scale(0.571)"
  order = tab.texts(css(".figure"))
  expect order[0] == "1" and order[5..].sorted() == ["5", "7"]
}
