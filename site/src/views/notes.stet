// The words beside the sketch, which say all that it shows.
import icons { Icon }
import ../briefing { Topic, allocations, assurances }
import ../problems { problems }
import ../seating { Seating }
import ../sight { Scene }
import ../suggestion { Suggestion }

pub view WhoSitsWhere(offered: Suggestion) {
  <section>
    <h3>"Who sits where"</h3>
    <dl class="allocations">
      for line in allocations(offered) key line.who {
        <div data-role={line.role?.name else "empty"}>
          <dt>{line.who}</dt><dd>{line.chairs}</dd>
        </div>
      }
    </dl>
  </section>
}

pub view WhyItWorks(offered: Suggestion) {
  <section>
    <h3>"Why it works"</h3>
    <ul class="assurances">
      for line in assurances(offered) key line.topic.name {
        <li><Icon name={icon_for(line.topic)}/><span>{line.text}</span></li>
      }
    </ul>
  </section>
}

pub view WhatGoesWrong(scene: Scene, seated: Seating) {
  <section>
    <h3>"What goes wrong in this attempt"</h3>
    <ul class="problems">
      for problem in problems(scene, seated) key problem.heading {
        <li>
          <Icon name={icons.eye_off}/><span><b>"{problem.heading}: "</b>"{problem.detail}."</span>
        </li>
      }
    </ul>
  </section>
}

fn icon_for(topic: Topic) -> icons.Drawing {
  match topic {
    :sightlines => icons.eye
    :angle => icons.drafting_compass
    :distance => icons.ruler
    :light => icons.sun
    :signing => icons.hand
    :profile => icons.user_round
  }
}
