import test_tabs { BrowserTab, css }
import ../steps { open_finder }

with test_tabs

fn answers(tab: BrowserTab) -> (List<Text>, Bool, Bool) {
  (tab.texts(css(".needs b")), tab.is_checked("Interpreter"), tab.is_checked("Captions"))
}

test "every angle can be chosen, and so can the shortest and longest distances" {
  tab = open_finder()
  for degrees in 30..=110 by 10 {
    tab.type("Viewing angle", "{degrees}")
    expect tab.texts(css(".needs b")) == ["{degrees}°", "5.0 m"]
  }

  for (centimeters, shown) in [("200", "2.0 m"), ("800", "8.0 m")] {
    tab.type("Faces within", centimeters)
    expect tab.texts(css(".needs b")) == ["110°", shown]
  }
}

test "changing one of her needs leaves the other three as they were" {
  tab = open_finder()
  tab.type("Viewing angle", "40")
  tab.type("Faces within", "350")
  tab.click("Interpreter")
  expect answers(tab) == (["40°", "3.5 m"], false, true)
  tab.click("Captions")
  expect answers(tab) == (["40°", "3.5 m"], false, false)
  tab.type("Viewing angle", "50")
  expect answers(tab) == (["50°", "3.5 m"], false, false)
  tab.type("Faces within", "300")
  expect answers(tab) == (["50°", "3.0 m"], false, false)
  tab.click("Interpreter")
  expect answers(tab) == (["50°", "3.0 m"], true, false)
}
