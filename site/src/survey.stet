// Everything that the search asks about one viewer's chair, worked out once.
import ./geometry { Point }
import ./measures { distance, turn }
import ./room { Chair }
import ./sight { Scene, blocks, body, covers_any_of, face }
import ./suggestion

// Another chair, as she would see it. The search copies spots often, so their lists are shared.
pub data Spot {
  chair: Chair,
  // Where it comes in the survey.
  index: Size,
  suits_speaker: Bool,
  suits_interpreter: Bool,
  hides_screen: Bool,
  // How many of the other spots are easier to watch.
  rank: Size,
  // Whether someone in each spot of the survey would hide this one.
  hidden_by: Frozen<List<Bool>>,
  // Whether someone in each spot would rule out an interpreter here. It's empty unless one suits.
  crowded_by: Frozen<List<Bool>>,
}

pub fn Spot.hides(self, other: Spot) -> Bool { other.hidden_by[@index] }

pub fn Spot.crowds(self, interpreter: Spot) -> Bool { interpreter.crowded_by[@index] }

// Whether the rules forbid someone in `other` while an interpreter has their chair.
pub fn would_crowd(scene: Scene, viewer: Chair, other: Chair, interpreter: Chair) -> Bool {
  other == interpreter
    or covers_any_of(body(other), viewer.at, interpreter)
    or scene.hides_her(other, viewer, interpreter)
}

pub spec fn is_in_the_way(eye: Point, other: Chair, watched: Chair) -> Bool {
  other != watched and blocks(body(other), eye, face(watched))
}

// The spots can be told apart by their indexes, and are right about which hides which.
pub spec fn is_surveyed_from(eye: Point, spots: [Spot]) -> Bool {
  every a in spots {
    every b in spots {
      (a.index != b.index or a.chair == b.chair)
        and b.hidden_by.get(a.index) == is_in_the_way(eye, a.chair, b.chair)
    }
  }
}

// They're right about which crowds which, too.
pub spec fn knows_who_crowds(scene: Scene, viewer: Chair, spots: [Spot]) -> Bool {
  every a in spots {
    every b in spots {
      if b.suits_interpreter {
        b.crowded_by.get(a.index) == would_crowd(scene, viewer, a.chair, b.chair)
      }
    }
  }
}

pub spec fn is_true_to(scene: Scene, viewer: Chair, spot: Spot) -> Bool {
  spot.suits_speaker == (scene.speaker_trouble(viewer, spot.chair) is none)
    and spot.suits_interpreter
      == (scene.meeting.needs.has_interpreter
        and scene.interpreter_trouble(viewer, spot.chair) is none
        and scene.hindrance(viewer, spot.chair) is none
        and scene.fits_angle(viewer.at, [spot.chair]))
    and spot.hides_screen
      == any screen in suggestion.screens(scene) { blocks(body(spot.chair), viewer.at, screen) }
}

// All the other chairs, nearest first.
pub fn spots_around(scene: Scene, viewer: Chair) -> List<Spot> {
  claim every chair in scene.room.chairs {
    chair == viewer or any spot in result { spot.chair == chair }
  }

  claim every spot in result { is_true_to(scene, viewer, spot) }
  claim is_surveyed_from(viewer.at, result)
  claim knows_who_crowds(scene, viewer, result)

  eye = viewer.at
  screens = scene.screens_in_use()
  chairs = scene.room.chairs.filter(it => it != viewer).sorted_by(it => distance(eye, it.at))
  strains = chairs.map(it => glance(scene, viewer, it) + distance(eye, it.at) / 10.0)

  List.filled_by(chairs.size, index => {
    chair = chairs[index]
    suits_interpreter = scene.meeting.needs.has_interpreter
      and scene.interpreter_trouble(viewer, chair) is none
      and scene.hindrance(viewer, chair) is none
      and scene.fits_angle(eye, [chair])

    Spot {
      chair,
      index,
      suits_speaker: scene.speaker_trouble(viewer, chair) is none,
      suits_interpreter,
      hides_screen: screens.any(screen => blocks(body(chair), eye, screen)),
      rank: strains.count(it => it < strains[index]),
      hidden_by: Frozen.of(
        chairs.map(other => other != chair and blocks(body(other), eye, face(chair)))
      ),
      crowded_by: Frozen.of(
        if suits_interpreter {
          chairs.map(other => would_crowd(scene, viewer, other, chair))
        } else {
          []
        }
      ),
    }
  })
}

// How far she turns to look at a chair from the screen, or from straight ahead if there's none.
pub fn glance(scene: Scene, viewer: Chair, other: Chair) -> F64 {
  ahead = scene.screens_in_use().first().map(it => viewer.at.toward(it.middle())) else viewer.facing
  turn(ahead, viewer.at.toward(other.at)).abs()
}
