// Times as radio operators write them: in UTC, on a 24-hour clock, to the minute.
import time

pub fn clock(at: Moment) -> Text {
  of_day = time.time_of_day(at)
  "{of_day.hour.zero_pad(2)}:{of_day.minute.zero_pad(2)}"
}

expect clock(Moment.epoch() + 33h + 5m + 59s) == "09:05"

// Reads a time such as 19:32, 1932 or 9:05, and returns how long after midnight it is.
pub fn read_clock(typed: Str) -> Duration? {
  (hours, minutes) = try split_clock(typed.trim())
  if not (1 <= hours.size <= 2 and minutes.size == 2) { return none }
  (hour, minute) = (try hours.parse_digits(10), try minutes.parse_digits(10))
  if hour < 24 and minute < 60 { hour * 1h + minute * 1m } else { none }
}

fn split_clock(text: Str) -> ([u8], [u8])? {
  if text.bytes.cut(':') is (hours, some(minutes)) { return (hours, minutes) }
  if text.size < 2 { return none }
  (text.bytes[..text.size - 2], text.bytes[text.size - 2..])
}

expect read_clock(each("9:05", "09:05", "905", " 0905 ")) == 9h + 5m

expect read_clock(each("", "9", "19", "9:5", "24:00", "12:60", "-1:00", "7pm", "é1", "1:2:3"))
  is none

// The first moment from `since` on at which the clock shows this time of day.
pub fn next(of_day: Duration, since: Moment) -> Moment {
  same_day = since.round_down(24h) + of_day
  if same_day >= since { same_day } else { same_day + 24h }
}
