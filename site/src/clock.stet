// The time on this device, to the minute. It's only for showing, since the server's clock decides.
import ../../share/utc

pub var now = Clock.now().round_down(1m)

task tick {
  loop {
    await sleep(1s)
    @now = Clock.now().round_down(1m)
  }
}

pub view UtcClock() {
  <span class="utc-clock" role="timer" aria-label="Time now">
    "{utc.clock(@now)} " <small>"UTC"</small>
  </span>
}
