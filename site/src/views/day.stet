// A strip of the day's start times, marked by whether the room would work at each.
import icons { Icon }
import ../availability { Standing, day_in, nearest_working }
import ../finder { Finding }
import ../request { Start }
import ../schedule { clock_time }

pub view Day(finding: Finding, on.move: Start) {
  live slots = day_in(finding.scene.room, finding.scene.meeting)
  now = finding.scene.meeting.period.start

  <section>
    <header>
      <h3>"Other start times in {finding.name()}"</h3>
      if finding.verdict is not :works(_) {
        if nearest_working(@slots, now) is some(start) {
          <button class="small primary" on.click={on.move(start)}>
            "Move to {clock_time(start)}"
          </button>
        } else {
          <span class="muted">"It doesn't work at any time that day."</span>
        }
      }
    </header>
    <ol class="slots">
      for slot in @slots key slot.start {
        <li>
          <button
            class="plain"
            data-standing={slot.standing.name}
            aria-label="{clock_time(slot.start)}, {slot.standing.label}"
            aria-current={slot.start == now}
            on.click={on.move(slot.start)}
          >
            <Icon name={icon_for(slot.standing)}/>
            {clock_time(slot.start)}
          </button>
        </li>
      }
    </ol>
    <ul class="key">
      for standing in Standing.all {
        <li>
          <span data-standing={standing.name}><Icon name={icon_for(standing)}/></span>
          {standing.label}
        </li>
      }
    </ul>
  </section>
}

fn icon_for(standing: Standing) -> icons.Drawing {
  match standing {
    :ready => icons.eye
    :with_blinds => icons.blinds
    :unsuitable => icons.eye_off
    :booked => icons.ban
  }
}
