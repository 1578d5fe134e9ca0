// Sends a contact to the server. It may take several tries, which all have the same first press,
// and so are all saved as the same entry.
import calls
import ../../share/callsign
import ../../share/entry { Entry, LoggedEntry, TypedEntry, number_for }
import ../../share/utc
import ../../src/logs
import ./old_replies

const was_corrected = "This isn't logged as it's typed here, since you've corrected its entry. Press again to log it this way, or Escape to keep the correction."

// A contact as one press of "Log it" sends it.
pub data Try { contest_id: Int, typed: TypedEntry, first_press: Moment }

pub fn Try.call(self) -> Text { callsign.tidy(@typed.call) }

pub fn Try.send(self) {
  await Server.logs.add(@contest_id, @typed, first_press: @first_press)
}

// An earlier try may have been saved with no reply, and its entry changed since.
pub fn Try.resend(self) {
  await old_replies.save_and_check(() => await @send(), () => await @was_deleted())
}

// This fails if the entry was corrected instead, since saving again would undo that unasked.
fn Try.was_deleted(self) -> Bool {
  log = await Server.logs.mine(@contest_id)
  if @is_in(log) { return false }
  if entry_for(@first_press, log) is not none { fail calls.invalid(was_corrected) }
  true
}

// The entry that a try with this first press has made, as it is now.
pub fn entry_for(first_press: Moment, log: [LoggedEntry]) -> Entry? {
  log.first_where(it => it.number == number_for(first_press))?.entry
}

// A contest is shorter than a day, so the time of day is enough to compare.
pub fn Try.is_in(self, log: [LoggedEntry]) -> Bool {
  time =
    utc.read_clock(if @typed.time.is_blank() { utc.clock(@first_press) } else { Text(@typed.time) })
  log.any(it => {
    Entry { at, worked, sent, heard } = it.entry
    worked == @call()
      and (sent, heard) == (@typed.sent, @typed.heard)
      and utc.read_clock(utc.clock(at)) == time
  })
}
