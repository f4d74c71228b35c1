// What she sees in a room depends on what she chose there, and not on the order she chose it in.
import random
import test_tabs { BrowserTab, css }
import ./building { rooms }
import ./room { Wall }
import ./steps { choose_room, drawn_as, open_on, tuesday }

with test_tabs

// What she has done in the open room. Switching a blind also keeps her in the chair that she had.
data Choices { chair: Text? = none, is_closed: Map<Wall, Bool> = Map() }

fn switch_for(wall: Wall) -> Text { "Close the {wall.name} blind" }

// Each switch that's shown, and whether it's on.
fn switches(tab: BrowserTab) -> List<(Wall, Bool)> {
  Wall.all
    .filter(wall => tab.texts(css(".notes label")).has(switch_for(wall)))
    .map(wall => (wall, tab.is_checked(switch_for(wall))))
}

// Opens the room for the meeting that the form shows, and only then makes her choices.
fn start_afresh(tab: BrowserTab, name: Str, choices: Choices) {
  choose_room(tab, "Elder")
  choose_room(tab, name)
  for (wall, is_closed) in switches(tab) {
    if choices.is_closed.get(wall) == not is_closed { tab.click(switch_for(wall)) }
  }

  if choices.chair is some(number) { tab.press_in("Try chair {number}", "enter") }
}

test "a chair and blinds that she chose for one meeting are judged as if chosen for the next" {
  set_time_limit(120s)

  // In the sun, each room needs a blind for this many people while she signs, and none for two.
  (name, crowd) = each(("Birch", "7"), ("Cedar", "8"), ("Hazel", "11"))
  plan = rooms.first_where(it => it.name == name) else panic("it's one of the rooms")
  (tab, fresh) = (open_on(tuesday), open_on(tuesday))
  tab.click("I sign")
  choose_room(tab, name)

  var dice = random.new(1), choices = Choices {}, switched = 0
  for _ in 0..30 {
    people = if dice.below(4) == 0 { "2" } else { crowd }
    start = ["9:30", "13:00", "16:00"][dice.below(3)]
    for it in [tab, fresh] {
      it.type("People, with you", people)
      it.type("Start", start)
    }

    start_afresh(fresh, name, choices)
    expect switches(tab) == switches(fresh)
    expect tab.texts(css("article")) == fresh.texts(css("article"))

    match dice.below(5) {
      0 | 1 => {
        number = "{1 + dice.below(plan.chairs.size)}"
        tab.press_in("Try chair {number}", "enter")
        choices.chair = number
      }
      2 | 3 => {
        (wall, is_closed) = switches(tab).first() else continue
        choices.chair = drawn_as(tab, "viewer")[0]
        choices.is_closed[wall] = not is_closed
        tab.click(switch_for(wall))
        switched += 1
      }
      else => {
        // Choosing a time from the strip ends a trial.
        tab.click(css(".slots [aria-current=true]"))
        choices = Choices {}
      }
    }
  }

  expect switched > 1
}
