import json
import test_tabs { BrowserTab, css }
import ../request { usual_needs }
import ../steps { card_of, monday, open_on, tuesday }

with test_tabs

fn answers(tab: BrowserTab) -> (List<Text>, Bool, Bool) {
  (tab.texts(css(".needs b")), tab.is_checked("Interpreter"), tab.is_checked("Captions"))
}

test "every angle can be chosen, and so can the shortest and longest distances" {
  tab = open_on(monday)
  for degrees in 30..=110 by 10 {
    tab.type("Viewing angle", "{degrees}")
    expect tab.texts(css(".needs b")) == ["{degrees}°", "5.0 m"]
  }

  for (centimeters, shown) in [("200", "2.0 m"), ("800", "8.0 m")] {
    tab.type("Faces within", centimeters)
    expect tab.texts(css(".needs b")) == ["110°", shown]
  }
}

test "changing one of her needs leaves the other four as they were" {
  tab = open_on(monday)
  tab.click("I sign")
  tab.type("Viewing angle", "40")
  tab.type("Faces within", "350")
  tab.click("Interpreter")
  expect answers(tab) == (["40°", "3.5 m"], false, true)
  tab.click("Captions")
  expect answers(tab) == (["40°", "3.5 m"], false, false)
  tab.type("Viewing angle", "50")
  expect answers(tab) == (["50°", "3.5 m"], false, false)
  tab.type("Faces within", "300")
  expect answers(tab) == (["50°", "3.0 m"], false, false)
  tab.click("Interpreter")
  expect answers(tab) == (["50°", "3.0 m"], true, false) and tab.is_checked("I sign")
}

// A tab that's frozen, or in the back/forward cache, doesn't hear what the others save.
fn save_unheard(tab: BrowserTab, needs: Needs) {
  tab.hide()
  tab.store(:local, "needs", json.encode(needs), is_heard: false)
  tab.show()
}

test "a tab that has been asleep doesn't undo the angle and the distance that she set in another" {
  tab = open_on(monday)
  save_unheard(tab, Needs { ..usual_needs, angle: :deg_40, reach: 300 })
  tab.click("Captions")
  tab.reload()
  expect answers(tab) == (["40°", "3.0 m"], true, false)
}

test "each control changes its own need alone, whatever another tab has saved" {
  (has_interpreter, has_captions) = (each(false, true), each(false, true))
  theirs = Needs { has_interpreter, has_captions, angle: :deg_90, reach: 650, signs: has_captions }
  tab = open_on(monday)
  for (label, typed, expected) in [
    ("Viewing angle", "40", Needs { ..theirs, angle: :deg_40 }),
    ("Faces within", "350", Needs { ..theirs, reach: 350 }),
    ("Interpreter", "", Needs { ..theirs, has_interpreter: false }),
    ("I sign", "", Needs { ..theirs, signs: true }),
    ("Captions", "", Needs { ..theirs, has_captions: false }),
  ] {
    tab.store(:local, "needs", json.encode(usual_needs))
    save_unheard(tab, theirs)
    if typed.is_empty() { tab.click(label) } else { tab.type(label, typed) }
    expect tab.stored(:local, "needs") == json.encode(expected)
  }
}

test "her needs still add up when the browser can't save them" {
  tab = open_on(monday)
  tab.type("Faces within", "350")
  tab.set_storage_full(true)
  tab.type("Viewing angle", "40")
  tab.click("Interpreter")
  expect answers(tab) == (["40°", "3.5 m"], false, true)
}

test "the form recommends a second interpreter while a meeting of over an hour has one" {
  tab = open_on(monday)
  advice = "Meetings over an hour usually need two interpreters."
  expect not tab.is_checked("Two interpreters") and not tab.is_visible(advice)
  tab.type("Length", "1½ hours")
  expect tab.is_visible(advice)
  tab.click("Interpreter")
  expect not tab.is_visible(advice) and not tab.is_visible("Two interpreters")
  tab.click("Interpreter")
  expect tab.is_visible(advice)
  tab.click("Two interpreters")
  expect not tab.is_visible(advice)
}

test "older saved needs are kept, and both switches wait unseen while Interpreter is off" {
  tab = open_on(tuesday)
  tab.store(
    :local,
    "needs",
    `{"has_interpreter":true,"has_captions":false,"angle":"deg_50","reach":400}`,
  )
  tab.reload()
  tab.type("Day", tuesday)
  expect tab.texts(css(".needs b")) == ["50°", "4.0 m"]
  expect not tab.is_checked("Captions") and not tab.is_checked("I sign")

  tab.click("Interpreter")
  unaided = tab.screen()
  for switch in ["Interpreter", "I sign", "Two interpreters", "Interpreter"] { tab.click(switch) }
  expect not tab.is_visible("I sign") and not tab.is_visible("Two interpreters")
  expect card_of(tab, "Elder") == "It has 5 chairs, and you need 7."
  expect tab.screen() == unaided

  tab.click("Interpreter")
  expect tab.is_checked("I sign") and tab.is_checked("Two interpreters")
  expect card_of(tab, "Elder") == "It has 5 chairs, and you need 9."
  tab.reload()
  expect tab.is_checked("I sign") and not tab.is_checked("Two interpreters")
}
