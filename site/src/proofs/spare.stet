// A Suggestion already keeps the rules, so only the guest can break one.
part of spare

proof fn only_the_guest_matters(found: Suggestion, chair: Chair) {
  spec scene = found.scene
  spec seated = found.seating
  spec her = seated.viewer
  spec visited = Seating { ..seated, listeners: [chair] }
  spec is_empty = every taken in seated.speakers + seated.interpreters { taken.at != chair.at }

  claim if is_empty {
    has_clear_sightlines(scene, visited) == every subject in seated.subjects(scene) {
      not blocks(body(chair), her.at, subject.span(scene))
    }
  }

  claim if is_empty {
    shows_all_of_each_interpreter(scene, visited)
      == every it in seated.interpreters { not covers_a_hand(body(chair), her.at, it) }
  }

  claim if is_empty {
    lets_her_be_seen(scene, visited)
      == (not scene.meeting.needs.signs
        or every it in seated.interpreters { not covers_any_of(body(chair), it.at, her) })
  }

  prove every it in seated.speakers { seated.subjects(scene).has(:speaker(it)) }
  prove every it in seated.interpreters { seated.subjects(scene).has(:interpreter(it)) }
  prove if scene.meeting.has_presentation { seated.subjects(scene).has(:screen(:presentation)) }
  prove if scene.meeting.needs.has_captions { seated.subjects(scene).has(:screen(:captions)) }
}

proof fn a_guest_breaks_no_rule(found: Suggestion, chair: Chair, larger: Scene, joined: Seating) {
  require found.scene.room.chairs.has(chair), can_be_spared(found, chair)
  require adds_a_guest(found, chair, larger, joined)
  claim keeps_every_rule(larger, joined)

  prove has_clear_sightlines(larger, joined)
  prove shows_all_of_each_interpreter(larger, joined)
  prove lets_her_be_seen(larger, joined)
}
