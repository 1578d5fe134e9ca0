import time
import ./utc

// A contact as a test writes it: its place, and then what was read or why nothing was.
pub fn summary(contact: Contact) -> Text {
  Contact { place, reading: found } = contact
  match found {
    :read(FileEntry { at, worked, sent, heard }, made_under) =>
      "{place}: {time.date(at)} {utc.clock(at)} {made_under else "-"} {worked} {sent} {heard}"
    :faulty(:lacks(part)) => "{place}: no {part.label}"
    :faulty(:bad_number(part)) => "{place}: bad {part.label}"
    :faulty(:bad_call) => "{place}: bad callsign"
    :faulty(_) => "{place}: unreadable"
  }
}
