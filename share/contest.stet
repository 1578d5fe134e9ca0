// What a manager announces about a contest. A form shows the message that follows each `where`.
import ./utc

pub type Title = Text
  where not it.is_blank() and it.char_count() <= 80, "Enter a title of up to 80 characters."

pub type Notes = Text where it.char_count() <= 2_000, "Keep the notes to 2,000 characters."

// How many minutes apart two entries may be, and still pair.
pub type Tolerance = Int where 1 <= it <= 15, "Choose from 1 to 15 minutes."

// A whole minute from 1970 to 9998, which any calendar can show.
pub type Minute = Moment
  where 0 <= it.micros() < 253_370_764_800_000_000 and it.micros() % 60_000_000 == 0,
    "Enter a date and a time, to the minute."

// A contest is shorter than a day, so a log needs only the time of day.
pub data Details {
  title: Title,
  starts: Minute,
  ends: Minute,
  tolerance: Tolerance = 3,
  notes: Notes = "",
} where 0s < ends - starts < 24h, "A contest has to end after it starts, and within 24 hours."

pub data Contest { key id: Int, details: Details, closed_at: Moment? = none }

pub type Phase = upcoming | on_air | logs_due | closed

// The contest's last minute is still part of it.
pub fn Contest.phase(self, now: Moment) -> Phase {
  if @closed_at is not none { return :closed }
  if now < @details.starts { return :upcoming }
  if now < @details.ends + 1m { :on_air } else { :logs_due }
}

pub fn Details.hours(self) -> Text { "{utc.clock(@starts)}–{utc.clock(@ends)} UTC" }
