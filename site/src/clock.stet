// The server's time, to the minute, for all that the page shows or offers by the clock.
import ../../share/contest { Contest, Phase }
import ../../share/utc
import ./server_clock

// It's none until the server has answered, and again after this device sleeps or has its clock set.
var now: Moment? = none

pub const unknown = "--:--"

// Returns none if that depends on a time that isn't known.
pub fn phase_of(contest: Contest) -> Phase? {
  if contest.closed_at is not none { :closed } else { contest.phase(try @now) }
}

// This keeps the time for the whole page.
pub view UtcClock() {
  task read_server_clock {
    run while not Server.session_ended

    await server_clock.keep_reading()
  }

  task tick {
    restart on server_clock.latest

    loop {
      @now = server_clock.known_time_of(server_clock.this_instant())?.round_down(1m)
      await sleep(1s)
    }
  }

  <span class="utc-clock" role="timer" aria-label="Time now">
    "{@now.map(utc.clock) else unknown} " <small>"UTC"</small>
  </span>
}
