// The shortlist, and the rooms that didn't make it.
import icons { Icon }
import ../finder { Finding, Shortlist }
import ../meeting { Meeting }
import ../words

pub view Rooms(list: Shortlist, asked: Meeting) {
  <nav aria-label="Rooms">
    <section class="ready">
      <h2 aria-live="polite"><Icon name={icons.eye}/>{headline(list.ready.size)}</h2>
      if list.ready.is_empty() and list.with_blinds.is_empty() {
        <p class="advice">
          "Try another time, fewer speakers, a wider angle or a longer distance."
        </p>
      }
      <Cards findings={list.ready} asked={asked}/>
    </section>
    if not list.with_blinds.is_empty() {
      <section class="with-blinds">
        <h2><Icon name={icons.blinds}/>"{list.with_blinds.size} with a blind closed"</h2>
        <Cards findings={list.with_blinds} asked={asked}/>
      </section>
    }
    if not list.ruled_out.is_empty() {
      <section class="ruled-out">
        <h2><Icon name={icons.eye_off}/>"{list.ruled_out.size} ruled out"</h2>
        <Cards findings={list.ruled_out} asked={asked}/>
      </section>
    }
  </nav>
}

table headline(ready: Int) -> Text {
  0    => "No room works as it is"
  1    => "1 room works"
  else => "{ready} rooms work"
}

view Cards(findings: List<Finding>, asked: Meeting) {
  <ul>
    for finding in findings key finding.room.name {
      <li class="room">
        <strong>{finding.room.name}</strong>
        <span class="summary">{words.summary(finding, asked)}</span>
      </li>
    }
  </ul>
}
