// What she asks for. Throughout the code, the *viewer* is the deaf employee who uses the page.
import json { Json }
import ./geometry { Angle }
import ./schedule { Period, Weekday }

pub const most_people = 16

// This counts the viewer, but not the interpreters.
pub type HeadCount = Int where 2 <= it <= most_people

// The farthest that she can read a face or follow signing, in centimeters.
pub type Reach = Int where 200 <= it <= 800
pub const longest_reach: Reach = 800

// How she follows a meeting, which changes little from one to the next.
pub data Needs {
  has_interpreter: Bool,
  has_captions: Bool,
  angle: Angle,
  reach: Reach,
  // Whether she signs, so that any interpreter has to see her. Older saved needs don't say.
  signs: Bool = false,
}

pub Needs is Json

// A change to one of her needs. It says nothing of the rest, which another tab may have changed.
pub type Adjustment =
  | interpreter(Bool)
  | signing(Bool)
  | captions(Bool)
  | angle(Angle)
  | reach(Reach)

pub fn Needs.adjust(edit self, adjustment: Adjustment) {
  match adjustment {
    :interpreter(is_used) => @has_interpreter = is_used
    :signing(signs) => @signs = signs
    :captions(is_used) => @has_captions = is_used
    :angle(angle) => @angle = angle
    :reach(reach) => @reach = reach
  }
}

pub data Meeting {
  head_count: HeadCount,
  // How many of the others will speak. The rest only listen, but can still be in the way.
  speakers: Int,
  has_presentation: Bool,
  // This has no effect unless she uses an interpreter.
  has_two_interpreters: Bool = false,
  day: Weekday,
  period: Period,
  needs: Needs,
} where 1 <= speakers < head_count

pub fn Meeting.listeners(self) -> Int { @head_count - 1 - @speakers }

pub fn Meeting.interpreters(self) -> Int {
  if not @needs.has_interpreter { return 0 }
  if @has_two_interpreters { 2 } else { 1 }
}

pub fn Meeting.chairs_needed(self) -> Int { @head_count + @interpreters() }

// What she may have to watch on a screen.
pub type Content = presentation | captions

pub fn Meeting.on_screen(self) -> List<Content> {
  var shown = List<Content>()
  if @has_presentation { shown.push(:presentation) }
  if @needs.has_captions { shown.push(:captions) }
  shown
}
