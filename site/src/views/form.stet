// The questions. Every answer takes effect at once, so there's nothing to submit.
import time { Date }
import ../geometry { Angle }
import ../meeting { Adjustment, Needs, most_people }
import ../request { Request, lengths, starts }
import ../schedule { clock_time }
import ../words

pub view MeetingFields(edit asked: Request, edit day: Date?, has_interpreter: Bool) {
  <fieldset class="meeting">
    <legend>"The meeting"</legend>
    <label>
      "People, with you"
      <select value={edit @asked.head_count}>
        for count in 2..=most_people { <option value={count}>"{count}"</option> }
      </select>
    </label>
    <label>
      "Who speaks"
      <select value={@asked.few_speakers()} on.change={@asked.speakers = value}>
        <option value="">"Everyone"</option>
        for count in 1..@asked.head_count - 1 {
          <option value={count}>{count.with_noun("other", "others")}</option>
        }
      </select>
    </label>
    <label class="day">
      "Day" <input type="date" value={edit @day} on.input={@asked.day = @day else @asked.day}/>
    </label>
    <label>
      "Start"
      <select value={edit @asked.start}>
        for start in starts { <option value={start}>{clock_time(start)}</option> }
      </select>
    </label>
    <label>
      "Length"
      <select value={edit @asked.length}>
        for length in lengths { <option value={length}>{words.duration(length)}</option> }
      </select>
    </label>
    <div class="ticks">
      <label>
        <input type="checkbox" role="switch" checked={edit @asked.has_presentation}/>
        "There's a presentation"
      </label>
      if has_interpreter {
        <label>
          <input type="checkbox" role="switch" checked={edit @asked.has_two_interpreters}/>
          "Two interpreters"
        </label>
        <small role="status">
          if @asked.length > 60 and not @asked.has_two_interpreters {
            "Meetings over an hour usually need two interpreters."
          }
        </small>
      }
    </div>
  </fieldset>
}

pub view NeedsFields(needs: Needs, on.adjust: Adjustment) {
  fn set_angle(degrees: Int) {
    angle = Angle.all.first_where(it => it.degrees == degrees) else return
    on.adjust(:angle(angle))
  }

  <fieldset class="needs">
    <legend>"How you follow it"</legend>
    <label>
      <span>"Viewing angle " <b>"{needs.angle.degrees}°"</b></span>
      <input
        type="range"
        aria-label="Viewing angle"
        aria-valuetext="{needs.angle.degrees} degrees"
        min="30"
        max="110"
        step="10"
        value={needs.angle.degrees}
        on.input={set_angle(value)}
      />
      <small>"What you see without turning"</small>
    </label>
    <label>
      <span>"Faces within " <b>{words.meters(F64(needs.reach))}</b></span>
      <input
        type="range"
        aria-label="Faces within"
        aria-valuetext={words.meters(F64(needs.reach))}
        min="200"
        max="800"
        step="50"
        value={needs.reach}
        on.input={on.adjust(:reach(value))}
      />
      <small>"How far off you can read one"</small>
    </label>
    <label class="tick">
      <input
        type="checkbox"
        role="switch"
        checked={needs.has_interpreter}
        on.change={on.adjust(:interpreter(checked))}
      />
      "Interpreter"
    </label>
    <label class="tick">
      <input
        type="checkbox"
        role="switch"
        checked={needs.has_captions}
        on.change={on.adjust(:captions(checked))}
      />
      "Captions"
    </label>
    if needs.has_interpreter {
      <label class="tick">
        <input
          type="checkbox"
          role="switch"
          checked={needs.signs}
          on.change={on.adjust(:signing(checked))}
        />
        "I sign"
      </label>
    }
  </fieldset>
}
