// What the page takes for granted, so that she can judge how far to trust it.
import ../room { Wall }
import ../sight { body_radius, signing_distance }
import ../words

pub view Method() {
  <details>
    <summary>"How the seats are tested"</summary>
    <ul>
      <li>
        "You need a straight line to the whole of each face and screen, and to all of the interpreter. Pillars and people block it, and you can't see over anyone. A person is {2 * body_radius} cm wide."
      </li>
      <li>
        "The interpreter and the screens have to fit in your viewing angle together. You can turn to look at a speaker, but not behind you."
      </li>
      <li>
        "The interpreter sits more than {words.meters(F64(signing_distance))} from you, to leave room for signing."
      </li>
      <li>
        "With two interpreters, all of that goes for each, and both fit in your viewing angle together, so that you can't miss a handover."
      </li>
      <li>
        "If you sign, each interpreter needs a straight line to all of you, and you can't be in a dark patch or against a bright window."
      </li>
      <li class="sun">
        "A window is too bright to sit against if the sun is on it for any of the meeting. That's {sunny_hours()}."
      </li>
    </ul>
  </details>
}

fn sunny_hours() -> Text {
  words.listed(
    Wall.all.filter_map(
      wall => wall.sunny_hours().map(hours => "{hours.label()} on the {wall.name} side")
    )
  )
}
