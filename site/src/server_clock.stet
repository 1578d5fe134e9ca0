// The server's clock, as the page knows it. The page's own clock, each contest's phase, the warning
// before closing and a contact's first press all rest on this. It can date something even if the
// connection was down then, since this device's clocks only measure how far that was from a
// reading.
import ../../src/logs

// Neither clock is enough alone. The date jumps when it's set, and the other may stop in a sleep.
pub type Instant { date: Moment, steady: MonotonicTime }

pub fn this_instant() -> Instant { Instant { date: Clock.now(), steady: Clock.monotonic() } }

// If the date has run ahead, that's taken for a sleep.
fn Instant.since(self, earlier: Instant) -> Duration {
  max(@date - earlier.date, @steady - earlier.steady)
}

// Whether the device neither slept nor had its clock set between the two.
fn Instant.is_in_step_with(self, other: Instant) -> Bool {
  ((@date - other.date) - (@steady - other.steady)).abs() <= accuracy
}

const accuracy = 2s

pub type Reading { server: Moment, here: Instant }

pub var latest: Reading? = none

// Returns none if the latest reading can't be relied on.
pub fn known_time_of(instant: Instant) -> Moment? {
  reading = try @latest
  if not instant.is_in_step_with(reading.here) { return none }
  reading.server + (instant.steady - reading.here.steady)
}

// This only needs the server if the time isn't known.
pub fn time_of(instant: Instant) -> Moment {
  if known_time_of(instant) is some(known) { return known }
  fresh = await take_reading()
  fresh.server - fresh.here.since(instant)
}

// This isn't a live query, which would run at each save, and so tell when other stations log.
pub fn keep_reading() {
  loop {
    _ = await take_reading() catch _ {}  // The last reading will do until the next try.
    for _ in 0..60 {
      await sleep(1s)
      if known_time_of(this_instant()) is none { break }
    }
  }
}

// This always asks the server, for a decision that can't be undone.
pub fn fresh_time() -> Moment { (await take_reading()).server }

fn take_reading() -> Reading {
  asked = this_instant()
  var server = await Server.logs.time_now()

  // A slow answer may be an old one, as when the device slept while it was on its way.
  if this_instant().since(asked) > accuracy { server = await Server.logs.time_now() }
  reading = Reading { server, here: this_instant() }
  @latest = reading
  reading
}
