// How far an uploaded file's times are moved, to make up for a clock that was wrong.

pub const max_minutes = 1_440

pub type Minutes = Int where 0 <= it <= max_minutes
pub type Direction = earlier | later
pub data Shift { minutes: Minutes = 0, direction: Direction = :earlier }

pub fn Shift.applied_to(self, at: Moment) -> Moment {
  match @direction {
    :earlier => at - @minutes * 1m
    :later => at + @minutes * 1m
  }
}
