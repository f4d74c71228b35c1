// The shortlist, and the rooms that didn't make it.
import icons { Icon }
import ../finder { Finding, Shortlist }
import ../verdicts { summary }
import ./sketch { Sketch }

pub view Rooms(list: Shortlist, shown: Str, on.choose: Text) {
  <nav id="rooms" tabindex="-1" aria-label="Rooms">
    <section class="ready">
      <h2 aria-live="polite"><Icon name={icons.eye}/>{headline(list.ready.size)}</h2>
      if list.ready.is_empty() and list.with_blinds.is_empty() {
        <p class="advice">
          "Try another time, fewer speakers, a wider angle or a longer distance."
        </p>
      }
      <Cards findings={list.ready} shown={shown} on.choose={on.choose(value)}/>
    </section>
    if not list.with_blinds.is_empty() {
      <section class="with-blinds">
        <h2><Icon name={icons.blinds}/>"{list.with_blinds.size} with a blind closed"</h2>
        <Cards findings={list.with_blinds} shown={shown} on.choose={on.choose(value)}/>
      </section>
    }
    if not list.ruled_out.is_empty() {
      <section class="ruled-out">
        <h2><Icon name={icons.eye_off}/>"{list.ruled_out.size} ruled out"</h2>
        <Cards findings={list.ruled_out} shown={shown} on.choose={on.choose(value)}/>
      </section>
    }
  </nav>
}

table headline(ready: Int) -> Text {
  0    => "No room works as it is"
  1    => "1 room works"
  else => "{ready} rooms work"
}

view Cards(findings: List<Finding>, shown: Str, on.choose: Text) {
  <ul>
    for finding in findings key finding.name() {
      name = finding.name()
      <li>
        <Card finding={finding} aria-current={name == shown} on.click={on.choose(name)}/>
      </li>
    }
  </ul>
}

view Card(finding: Finding, ...button) {
  <button class="plain room" ...>
    <Sketch
      class="thumbnail"
      aria-hidden="true"
      scene={finding.scene}
      seated={finding.suggestion()?.seating}
    ></Sketch>
    <span>
      <strong>{finding.name()}</strong>
      <span class="summary">{summary(finding)}</span>
    </span>
  </button>
}
