// A meeting room finder for someone who follows a meeting by sight.
import icons { Icon }
import locale
import storage
import time
import widgets/toasts
import ./building
import ./finder { shortlist }
import ./request { Request, usual_needs }
import ./schedule { next_working_day }
import ./views/detail { Detail }
import ./views/form { MeetingFields, NeedsFields }
import ./views/method { Method }
import ./views/rooms { Rooms }

var asked = Request { day: next_working_day(today()) }

// This is none while Day is empty or isn't a real date, and `asked` then keeps the last one.
var day_on_form: time.Date? = @asked.day

// Until she chooses a room or tries something in one, the page shows whichever is best.
var chosen_room: Text? = none

// Her needs are remembered from one visit to the next, but the meeting isn't.
live needs = storage.slot("needs", usual_needs)

live meeting = @asked.meeting(@needs.value)
live list = shortlist(building.rooms, @meeting)

fn today() -> time.Date { locale.local_date(Clock.now()) else time.date(Clock.now()) }

fn choose(name: Text) {
  @chosen_room = name

  // On a narrow screen the room is below the list, where she wouldn't see it change.
  if Window.matches_media("(max-width: 56rem)") {
    Window.focus("detail")
    Window.scroll_to("detail")
  }
}

view Page() {
  <div class="page">
    <header class="masthead">
      <h1><Icon name={icons.scan_eye}/>"Clear Sightlines"</h1>
      <p>
        "Find a room where one chair lets you see every speaker, the interpreter and the captions."
      </p>
    </header>
    <div class="questions">
      <MeetingFields
        asked={edit @asked}
        day={edit @day_on_form}
        has_interpreter={@needs.value.has_interpreter}
      />
      <NeedsFields needs={@needs.value} on.adjust={@needs.change(it => it.adjust(value))}/>
    </div>
    <main class="results">
      if @list.pick(@chosen_room) is some(finding) {
        <Rooms list={@list} shown={finding.name()} on.choose={choose(value)}/>
        <Detail
          key={finding.name()}
          finding={finding}
          day={locale.date(@asked.day, :full)}
          is_day_on_form={@day_on_form == @asked.day}
          on.use={@chosen_room = finding.name()}
          on.move={@asked.start = value}
        />
      }
    </main>
    <footer class="colophon">
      <Method/>
      "The floor plans, the bookings and the sun's hours are all made up."
    </footer>
    <toasts.ToastList/>
  </div>
}
