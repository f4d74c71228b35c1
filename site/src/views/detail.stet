// One room, in full.
import extra/zoomable { Zoomable }
import ../finder { Finding }
import ../words
import ./notes { WhatGoesWrong, WhoSitsWhere, WhyItWorks }
import ./sketch { Sketch }

pub view Detail(finding: Finding) {
  plan = finding.scene.room
  seated = match finding.verdict {
    :works(found) => some(found.seating)
    :no_clear_seat(tried) => some(tried)
    else => none
  }

  <article id="detail" tabindex="-1" aria-label={plan.name}>
    <header>
      <h2>{plan.name}</h2>
      <p class="muted">"{plan.layout} · {plan.place} · {plan.chairs.size} chairs"</p>
    </header>
    <p class="verdict">{words.summary(finding)}</p>
    <div class="layout">
      <Zoomable label="Seating sketch">
        <Sketch class="large" scene={finding.scene} seated={seated}></Sketch>
      </Zoomable>
      <div class="notes">
        match finding.verdict {
          :works(found) => {
            <WhoSitsWhere scene={found.scene} seated={found.seating}/>
            <WhyItWorks offered={found}/>
          }
          :no_clear_seat(tried) => <WhatGoesWrong scene={finding.scene} seated={tried}/>
          else => {}
        }
      </div>
    </div>
  </article>
}
