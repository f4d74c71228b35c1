// Who sits where, and what's wrong with that.
import ./fan { Fan }
import ./geometry { Span }
import ./meeting { Content }
import ./room { Chair }
import ./sight { Hindrance, Scene, Team, Trouble, blocks, body, covers_a_hand, face }

pub data Seating {
  viewer: Chair,
  interpreters: Team,
  speakers: List<Chair>,
  listeners: List<Chair>,
}

// What a chair is for. The spare one is no part of a Seating, and is chosen afterward.
pub type Role = viewer | interpreter | speaker | listener | spare

// Something that she has to see.
pub type Subject = interpreter(Chair) | speaker(Chair) | screen(Content)

pub data Fault { subject: Subject, trouble: Trouble }

// An interpreter who can't see her sign, and why.
pub data Unseen { interpreter: Chair, hindrance: Hindrance }

// The chairs of the people whose faces she has to see.
pub fn Seating.faces(self) -> List<Chair> { @speakers + @interpreters }

// A chair for each attendee but the viewer.
pub fn Seating.others(self) -> List<Chair> { @speakers + @listeners + @interpreters }

pub fn Seating.role_in(self, chair: Chair) -> Role? {
  if chair == @viewer { return :viewer }
  if @interpreters.has(chair) { return :interpreter }
  if @speakers.has(chair) { return :speaker }
  if @listeners.has(chair) { return :listener }
  none
}

pub fn Seating.role_with(self, spare: Chair?, chair: Chair) -> Role? {
  if spare == chair { :spare } else { @role_in(chair) }
}

pub fn Seating.subjects(self, scene: Scene) -> List<Subject> {
  var subjects = @speakers.map(chair => Subject.speaker(chair))
  subjects += @interpreters.map(chair => Subject.interpreter(chair))
  subjects + scene.meeting.on_screen().map(content => Subject.screen(content))
}

pub table Subject.kind(self) -> Str {
  :interpreter(_)  => "interpreter"
  :speaker(_)      => "speaker"
  :screen(content) => content.name
}

pub fn Subject.span(self, scene: Scene) -> Span {
  match self {
    :interpreter(chair) | :speaker(chair) => face(chair)
    :screen(content) => scene.screen_for(content)
  }
}

pub fn Subject.chair(self) -> Chair? {
  match self {
    :interpreter(chair) | :speaker(chair) => chair
    :screen(_) => none
  }
}

pub fn Seating.trouble_with(self, scene: Scene, subject: Subject) -> Trouble? {
  target = subject.span(scene)
  is_hidden =
    @others().any(other => subject.chair() != other and blocks(body(other), @viewer.at, target))
  if is_hidden { return :behind_person }

  match subject {
    :interpreter(chair) if @hides_a_hand_of(chair) => :hand_behind_person
    :interpreter(chair) => scene.interpreter_trouble(@viewer, chair)
    :speaker(chair) => scene.speaker_trouble(@viewer, chair)
    :screen(_) => scene.screen_trouble(@viewer, target)
  }
}

fn Seating.hides_a_hand_of(self, interpreter: Chair) -> Bool {
  @others().any(it => it != interpreter and covers_a_hand(body(it), @viewer.at, interpreter))
}

pub fn Seating.faults(self, scene: Scene) -> List<Fault> {
  @subjects(scene)
    .filter_map(subject => @trouble_with(scene, subject).map(trouble => Fault { subject, trouble }))
}

pub fn Seating.hindrance_to(self, scene: Scene, interpreter: Chair) -> Hindrance? {
  is_covered = @others().any(it => it != interpreter and scene.hides_her(it, @viewer, interpreter))
  if is_covered { :person } else { scene.hindrance(@viewer, interpreter) }
}

pub fn Seating.unseen(self, scene: Scene) -> List<Unseen> {
  @interpreters.filter_map(
    interpreter => @hindrance_to(scene, interpreter)
      .map(hindrance => Unseen { interpreter, hindrance })
  )
}

pub fn Seating.fan(self, scene: Scene) -> Fan { scene.fan(@viewer.at, @interpreters) }

pub fn Seating.fits_angle(self, scene: Scene) -> Bool {
  scene.fits_angle(@viewer.at, @interpreters)
}

// Whether there's one of the room's chairs for each attendee, and none is shared.
pub fn Seating.seats_everyone(self, scene: Scene) -> Bool {
  chairs = [@viewer] + @others()

  @speakers.size == scene.meeting.speakers
    and @listeners.size == scene.meeting.listeners()
    and @interpreters.size == scene.meeting.interpreters()
    and chairs.all(chair => scene.room.chairs.has(chair))
    and are_apart(chairs)
}

fn are_apart(chairs: [Chair]) -> Bool {
  claim result == every i in 0..chairs.size {
    every j in 0..i { chairs[i].at != chairs[j].at }
  }

  for i, chair in chairs {
    if chairs[..i].any(earlier => earlier.at == chair.at) { return false }
  }

  true
}
