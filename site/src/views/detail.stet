// One room, in full.
import extra/zoomable { Zoomable }
import ../finder { Finding }
import ../meeting { Meeting }
import ../words
import ./notes { WhoSitsWhere, WhyItWorks }
import ./sketch { Sketch }

pub view Detail(finding: Finding, asked: Meeting) {
  plan = finding.room

  <article id="detail" tabindex="-1" aria-label={plan.name}>
    <header>
      <h2>{plan.name}</h2>
      <p class="muted">"{plan.layout} · {plan.place} · {plan.chairs.size} chairs"</p>
    </header>
    <p class="verdict">{words.summary(finding, asked)}</p>
    <div class="layout">
      <Zoomable label="Seating sketch">
        <Sketch
          class="large"
          scene={finding.scene(asked)}
          seated={finding.offer()?.best.seating}
        ></Sketch>
      </Zoomable>
      <div class="notes">
        if finding.offer() is some(offer) {
          <WhoSitsWhere scene={offer.best.scene} seated={offer.best.seating}/>
          <WhyItWorks offered={offer.best}/>
        }
      </div>
    </div>
  </article>
}
