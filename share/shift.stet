// How far an uploaded file's times are moved, to make up for a clock that was wrong.

pub const max_minutes = 1_440

pub type Minutes = Int where 0 <= it <= max_minutes
pub type Direction = earlier | later
pub data Shift { minutes: Minutes = 0, direction: Direction = :earlier }

pub fn Shift.applied_to(self, at: Moment) -> Moment {
  match @direction {
    :earlier => at - @minutes * 1m
    :later => at + @minutes * 1m
  }
}

// Blank means 0. A sign isn't taken, since the direction is chosen apart from the number.
pub fn read_minutes(typed: Str) -> Minutes? {
  if typed.is_blank() { return 0 }
  Minutes.of(try typed.trim().bytes.parse_digits(10))
}

expect read_minutes(each("", " ", "0")) == 0
expect read_minutes(each("7", " 7 ", "007")) == 7
expect read_minutes("1440") == 1_440

expect read_minutes(each("1441", "1.5", "1,5", "-7", "+7", "1e2", "5h", "7 7", "9".repeat(20)))
  is none
