// One room, in full. She can try any of its chairs, and open and close its blinds.
import icons { Icon }
import extra/zoomable { Zoomable }
import ../finder { Finding }
import ../labels { ring_radius }
import ../request { Start }
import ../room { Chair }
import ../trial { Showing, Trial, show }
import ../verdicts { summary, trial_verdict }
import ../words
import ./day { Day }
import ./notes { WhatGoesWrong, WhoSitsWhere, WhyItWorks }
import ./panorama { Panorama }
import ./share { Share }
import ./sketch { Sketch }

pub view Detail(finding: Finding, day: Str, is_day_on_form: Bool, on.use, on.move: Start) {
  var tried: Trial? = none
  live shown = show(finding, @tried)
  live clear = @shown.clear_chairs()
  live plan = finding.scene.room

  fn try_out(take choice: Trial?) {
    @tried = choice
    on.use()
  }

  // The strip speaks of the room's best chair, so that's the one to show afterward.
  fn move_to(start: Start) {
    try_out(none)
    on.move(start)
  }

  <article id="detail" tabindex="-1" aria-label={@plan.name}>
    <button class="ghost small back" on.click={back_to_list()}>
      <Icon name={icons.arrow_up}/>"All rooms"
    </button>
    <header>
      <h2>{@plan.name}</h2>
      <div class="muted">
        <p>"{@plan.layout} · {@plan.place} · {@plan.chairs.size} chairs"</p>
        <p class="when">"{day}, {finding.scene.meeting.period.label()}"</p>
      </div>
      if not is_day_on_form {
        <p class="no-day" role="status">"Choose a day."</p>
      } else if @shown.outcome is :clear(found) {
        <Share offered={found} day={day}/>
      }
    </header>
    <Banner finding={finding} shown={@shown} on.undo={@tried = none}/>
    if @shown.seating() is some(seated) { <Panorama scene={@shown.scene} seated={seated}/> }
    <div class="layout" class.unused={@shown.outcome is :unused}>
      <div class="drawing">
        <Zoomable label="Seating sketch">
          <Sketch
            class="large"
            scene={@shown.scene}
            seated={@shown.seating()}
            spare={@shown.spare()}
          >
            <ChairButtons
              shown={@shown}
              clear={@clear}
              on.choose={try_out(@shown.moved_to(value))}
            />
          </Sketch>
        </Zoomable>
        if @shown.outcome is not :unused {
          <p class="hint">
            "Choose any chair to try it. "
            if @clear.is_empty() { "None works as things are." } else { "The ringed ones work." }
          </p>
        }
      </div>
      <div class="notes">
        <Blinds shown={@shown} on.change={try_out(value)}/>
        match @shown.outcome {
          :clear(found) => {
            <WhoSitsWhere offered={found}/>
            <WhyItWorks offered={found}/>
          }
          :flawed(attempt) => <WhatGoesWrong scene={@shown.scene} seated={attempt}/>
          :unused => {}
        }
      </div>
    </div>
    <Day finding={finding} on.move={move_to(value)}/>
  </article>
}

fn back_to_list() {
  Window.focus("rooms")
  Window.scroll_to("rooms")
}

view Banner(finding: Finding, shown: Showing, on.undo) {
  (tone, icon) = match shown.outcome {
    :clear(_) if shown.scene.closed_blinds.is_empty() => ("clear", icons.eye)
    :clear(_) => ("blinds", icons.blinds)
    :flawed(_) => ("flawed", icons.eye_off)
    :unused => ("unused", icons.ban)
  }

  <div class="banner" data-tone={tone}>
    <Icon name={icon}/>
    <p class="verdict" role="status">
      {if shown.is_trial { trial_verdict(shown) } else { summary(finding) }}
    </p>
    if shown.is_trial {
      <button class="small" on.click={on.undo()}>
        if finding.verdict is :works(_) { "Back to the suggestion" } else { "Start over" }
      </button>
    }
  </div>
}

view ChairButtons(shown: Showing, clear: List<Chair>, on.choose: Chair) {
  seated = shown.seating() else return

  for chair in shown.scene.room.chairs key chair.number {
    <circle
      class="chair"
      class.clear={clear.has(chair)}
      cx={chair.at.x}
      cy={chair.at.y}
      r={ring_radius}
      role="button"
      tabindex="0"
      aria-label="Try chair {chair.number}"
      aria-description={if clear.has(chair) { "It would work." } else { "It wouldn't work." }}
      aria-pressed={chair == seated.viewer}
      on.click={on.choose(chair)}
      on.keydown.enter.prevent={on.choose(chair)}
      on.keydown.space.prevent={on.choose(chair)}
    />
  }
}

view Blinds(shown: Showing, on.change: Trial?) {
  walls = shown.scene.useful_blinds()

  if walls.is_empty() or shown.outcome is :unused { return }

  <section>
    <h3>"Blinds"</h3>
    for wall in walls {
      <label>
        <input
          type="checkbox"
          role="switch"
          checked={shown.scene.closed_blinds.has(wall)}
          on.change={on.change(shown.with_blind(wall, checked))}
        />
        "Close {words.blinds([wall])}"
      </label>
    }
  </section>
}
