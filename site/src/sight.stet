// What can spoil the view of one face or one screen, from one chair.
import ./fan { Fan, Outline, each_pair_fits }
import ./geometry { Angle, Disc, Point, Span, dot, is_all_clear, is_clear, longest_wall }
import ./meeting { Content, Meeting }
import ./room { Chair, Room, Wall, Window }

// A seated person is 40 cm across the shoulders, and a face is 16 cm wide.
pub const body_radius = 20
pub const face_radius = 8

// An interpreter who's nearer than this can't be taken in, hands and face, at a glance.
pub const signing_distance = 120

// A screen can be read from up to this many times its own width.
const readable_widths = 5

// How far round from the way their chair faces someone can look, or be seen from.
const widest_turn = Angle.deg_110

// How far from straight on a screen can be read.
const widest_slant = Angle.deg_60

// The chairs of the interpreters.
pub type Team = List<Chair> where it.size <= 2

// A meeting, set in a room.
pub data Scene { room: Room, meeting: Meeting, closed_blinds: List<Wall> = [] }

pub type Trouble =
  | behind_pillar
  | behind_person
  | hand_behind_pillar
  | hand_behind_person
  | behind_viewer
  | turned_away
  | too_far
  | too_close
  | side_on
  | backlit(Wall)
  | in_shadow

// What can keep an interpreter from seeing her.
pub type Hindrance = person | pillar | shadow | window(Wall)

pub fn Scene.screen_for(self, content: Content) -> Span {
  match content {
    :presentation => @room.screen
    :captions => @room.caption_screen()
  }
}

pub fn Scene.screens_in_use(self) -> List<Span> {
  @meeting.on_screen().map(content => @screen_for(content))
}

pub fn Scene.is_shaded(self, window: Window) -> Bool {
  window.has_blind and @closed_blinds.has(window.wall)
}

pub fn Scene.is_glaring(self, window: Window) -> Bool {
  window.is_sunny(@meeting.period) and not @is_shaded(window)
}

// The walls that have the sun on a window with a blind.
pub fn Scene.useful_blinds(self) -> List<Wall> {
  claim result.all_distinct(wall => wall)
  claim every wall: Wall {
    result.has(wall) == any window in @room.windows {
      window.wall == wall and window.has_blind and window.is_sunny(@meeting.period)
    }
  }

  sunny = @room.windows.filter(window => window.has_blind and window.is_sunny(@meeting.period))
  Wall.all.filter(wall => sunny.any(window => window.wall == wall))
}

pub fn body(chair: Chair) -> Disc { Disc { center: chair.at, radius: body_radius } }

pub fn face(chair: Chair) -> Span { Span.at(chair.at) }

// Obstacles are widened by half a face, so that a line to the middle of a face stands for all of
// it.
pub fn blocks(obstacle: Disc, eye: Point, target: Span) -> Bool {
  not is_clear(eye, target, obstacle.center, obstacle.radius + face_radius)
}

// Signing takes both hands, so an obstacle mustn't cover any of the interpreter's width.
pub fn covers_a_hand(obstacle: Disc, eye: Point, interpreter: Chair) -> Bool {
  not is_all_clear(eye, body(interpreter), obstacle)
}

// Whether an obstacle spoils the view of someone who signs, at their face or at a hand.
pub fn covers_any_of(obstacle: Disc, eye: Point, signer: Chair) -> Bool {
  blocks(obstacle, eye, face(signer)) or covers_a_hand(obstacle, eye, signer)
}

// Someone is in front of a window if they would hide any part of it.
pub fn is_in_front_of(window: Window, eye: Point, chair: Chair) -> Bool {
  blocks(body(chair), eye, window.span)
}

// Whether someone in the `other` chair would break rule 7, by covering part of her while she signs.
pub fn Scene.hides_her(self, other: Chair, viewer: Chair, interpreter: Chair) -> Bool {
  @meeting.needs.signs and covers_any_of(body(other), interpreter.at, viewer)
}

pub fn can_turn_to(chair: Chair, point: Point) -> Bool {
  widest_turn.covers(chair.facing, chair.at.toward(point))
}

// The next four functions find what's wrong whoever else is seated, so none blames a person.

pub fn Scene.speaker_trouble(self, viewer: Chair, speaker: Chair) -> Trouble? {
  if not can_turn_to(speaker, viewer.at) { return :turned_away }
  @face_trouble(viewer, speaker)
}

// An interpreter turns their chair to face her, so it doesn't matter which way it stood.
pub fn Scene.interpreter_trouble(self, viewer: Chair, interpreter: Chair) -> Trouble? {
  if viewer.at.is_near(interpreter.at, signing_distance) { return :too_close }
  if @is_behind_pillar(viewer.at, face(interpreter)) { return :behind_pillar }
  if @room.pillars.any(it => covers_a_hand(it, viewer.at, interpreter)) {
    return :hand_behind_pillar
  }

  @face_trouble(viewer, interpreter)
}

// This looks the other way, from the interpreter's chair to hers.
pub fn Scene.hindrance(self, viewer: Chair, interpreter: Chair) -> Hindrance? {
  if not @meeting.needs.signs { return none }
  if @room.pillars.any(it => covers_any_of(it, interpreter.at, viewer)) { return :pillar }
  if @is_in_shadow(viewer) { return :shadow }
  @glare_behind(interpreter.at, viewer).map(wall => Hindrance.window(wall))
}

pub fn Scene.screen_trouble(self, viewer: Chair, screen: Span) -> Trouble? {
  across = screen.from.toward(screen.to)
  gap = screen.middle().toward(viewer.at)

  if @is_behind_pillar(viewer.at, screen) { return :behind_pillar }
  if not (can_turn_to(viewer, screen.from) and can_turn_to(viewer, screen.to)) {
    return :behind_viewer
  }

  if not widest_slant.covers(across.turned(), gap) { return :side_on }
  if dot(gap, gap) > readable_widths * readable_widths * dot(across, across) { return :too_far }
  none
}

fn Scene.face_trouble(self, viewer: Chair, other: Chair) -> Trouble? {
  if @is_behind_pillar(viewer.at, face(other)) { return :behind_pillar }
  if not can_turn_to(viewer, other.at) { return :behind_viewer }
  if not viewer.at.is_near(other.at, @meeting.needs.reach) { return :too_far }
  if @is_in_shadow(other) { return :in_shadow }
  @glare_behind(viewer.at, other).map(wall => Trouble.backlit(wall))
}

fn Scene.is_behind_pillar(self, eye: Point, target: Span) -> Bool {
  @room.pillars.any(pillar => blocks(pillar, eye, target))
}

pub fn Scene.is_in_shadow(self, chair: Chair) -> Bool {
  @room.shadows.any(shadow => shadow.center.is_near(chair.at, shadow.radius))
}

// The wall whose bright window would turn this face into a silhouette.
pub fn Scene.glare_behind(self, eye: Point, chair: Chair) -> Wall? {
  claim (result is none) == every window in @room.windows {
    not (@is_glaring(window) and is_in_front_of(window, eye, chair))
  }

  for window in @room.windows {
    if @is_glaring(window) and is_in_front_of(window, eye, chair) { return window.wall }
  }

  none
}

pub fn Scene.fan(self, eye: Point, interpreters: Team) -> Fan {
  people = interpreters.map(chair => corners_around(chair.at))
  screens: List<Outline> = @screens_in_use().map(screen => [screen.from, screen.to])
  Fan { eye, outlines: people + screens }
}

// Signing takes hands as well as a face, so this is a square that holds the whole person. It stops
// at the edge of the plan, as they would.
pub fn corners_around(center: Point) -> Outline {
  (left, right) = (max(center.x - body_radius, 0), min(center.x + body_radius, longest_wall))
  (top, bottom) = (max(center.y - body_radius, 0), min(center.y + body_radius, longest_wall))
  [
    Point { x: left, y: top },
    Point { x: right, y: top },
    Point { x: left, y: bottom },
    Point { x: right, y: bottom },
  ]
}

pub fn Scene.fits_angle(self, eye: Point, interpreters: Team) -> Bool {
  @fan(eye, interpreters).fits(@meeting.needs.angle)
}

// Two interpreters who each fit in her angle with the screens need only fit with each other.
pub fn Scene.fits_both(self, eye: Point, first: Chair, second: Chair) -> Bool {
  each_pair_fits(@meeting.needs.angle, eye, corners_around(first.at), corners_around(second.at))
}
