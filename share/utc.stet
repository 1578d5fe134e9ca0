// Times as radio operators write them: in UTC, on a 24-hour clock, to the minute.
import time

pub fn clock(at: Moment) -> Text {
  of_day = time.time_of_day(at)
  "{of_day.hour.zero_pad(2)}:{of_day.minute.zero_pad(2)}"
}

expect clock(Moment.epoch() + 33h + 5m + 59s) == "09:05"
