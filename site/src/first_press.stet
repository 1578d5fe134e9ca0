// The first press of "Log it" for the contact that's in the form. It gives the contact its minute,
// unless a time is typed, and its entry's number.
import calls
import ../../share/entry { LoggedEntry }
import ./server_clock { Instant }
import ./tries

// `at` is by the server's clock, once that's known. `serial` is what the form suggested for "Sent".
// That stays the suggestion, since a try whose reply was lost may already be in the log.
pub data Press { instant: Instant, serial: Int, at: Moment? = none }

pub helper track_first_press(log: List<LoggedEntry>) {
  pub var press: Press? = none

  pub fn note(serial: Int) {
    if @press is none {
      @press = Press { instant: server_clock.this_instant(), serial }
    }
  }

  pub fn forget() { @press = none }

  // The first press to send with a try. It moves on if its number is another callsign's, as after
  // a correction, since the server would then give each try an entry of its own.
  pub fn moment_for(call: Text) -> Moment {
    await date()
    noted = @press else fail calls.invalid("That contact wasn't logged.")  // after Escape
    var at = noted.at else panic("it has just been dated")
    if tries.entry_for(at, log) is some(made) and made.worked != call {
      at = entry.press_after(at)
      @press = Press { ..noted, at }
    }

    at
  }

  // The first answer stands, so that every try has the minute that the time box shows.
  fn date() {
    noted = @press else return
    at = noted.at else await server_clock.time_of(noted.instant)
    if @press == noted { @press = Press { ..noted, at } }
  }

  // A press that's stopped sends nothing, and the time box still has to show its minute.
  task date_when_possible {
    restart on @press, server_clock.latest

    await date() catch _ {}  // The next reading tries again.
  }
}
