// One room, in full.
import extra/zoomable { Zoomable }
import ../finder { Finding }
import ../meeting { Meeting }
import ../words
import ./sketch { Sketch }

pub view Detail(finding: Finding, asked: Meeting) {
  plan = finding.room

  <article id="detail" tabindex="-1" aria-label={plan.name}>
    <header>
      <h2>{plan.name}</h2>
      <p class="muted">"{plan.layout} · {plan.place} · {plan.chairs.size} chairs"</p>
    </header>
    <p class="verdict">{words.summary(finding, asked)}</p>
    <Zoomable label="Seating sketch">
      <Sketch scene={finding.scene(asked)} seated={finding.offer()?.best.seating}></Sketch>
    </Zoomable>
  </article>
}
