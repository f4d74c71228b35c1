// What she asks for. Throughout the code, the *viewer* is the deaf employee who uses the page.
import json { Json }
import ./geometry { Angle }
import ./schedule { Period, Weekday }

pub const most_people = 16

// This counts the viewer, but not the interpreter.
pub type HeadCount = Int where 2 <= it <= most_people

// The farthest that she can read a face or follow signing, in centimeters.
pub type Reach = Int where 200 <= it <= 800
pub const longest_reach: Reach = 800

// How she follows a meeting, which changes little from one to the next.
pub data Needs { has_interpreter: Bool, has_captions: Bool, angle: Angle, reach: Reach }
pub Needs is Json

pub data Meeting {
  head_count: HeadCount,
  // How many of the others will speak. The rest only listen, but can still be in the way.
  speakers: Int,
  has_presentation: Bool,
  day: Weekday,
  period: Period,
  needs: Needs,
} where 1 <= speakers < head_count

pub fn Meeting.listeners(self) -> Int { @head_count - 1 - @speakers }

pub fn Meeting.chairs_needed(self) -> Int {
  @head_count + if @needs.has_interpreter { 1 } else { 0 }
}
