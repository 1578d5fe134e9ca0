// Cabrillo, the format that contest sponsors ask for. It's read as bytes, since only the lines that
// are ignored have names in them.
import time
import ./callsign { Callsign }
import ./entry { Entry, serial_text }
import ./log_file { Contact, Reading }
import ./utc

const first_tag = "START-OF-LOG:"
const contact_tag = "QSO:"

// Returns none if this isn't a Cabrillo file.
pub fn contacts(file: [u8]) -> List<Contact>? {
  if not file.trim_start().starts_with_no_case_ascii(first_tag) { return none }

  var found = List<Contact>()
  for i, line in file.lines() {
    if not line.starts_with_no_case_ascii(contact_tag) { continue }
    fields = line[contact_tag.size..].words().list()
    found.push(Contact { place: i + 1, reading: read_fields(fields) else :faulty(:unreadable) })
  }

  found
}

fn read_fields(fields: [[u8]]) -> Reading? {
  [_frequency, _mode, date, clock, made_under, ..] = fields else return none
  at = (try time.Date.parse(date)).start_of_day() + (try utc.read_clock(try clock.utf8()))
  (sent, call, heard) = try read_exchange(fields[5..])
  log_file.reading(at, some(made_under), call, sent, heard)
}

// Returns the number sent, the other station's callsign and the number heard.
fn read_exchange(fields: [[u8]]) -> ([u8], [u8], [u8])? {
  ends_in_transmitter = (try fields.last()) is "0" | "1"
  match fields {
    [sent, call, heard] => (sent, call, heard)
    [sent, call, heard, _] if ends_in_transmitter => (sent, call, heard)

    // "599 007 N3CY 017 1" has one report and a transmitter, and mustn't be read as hearing 1.
    [_, _, _, report, _] if ends_in_transmitter and not may_be_report(report) => none
    [_, sent, call, _, heard] => (sent, call, heard)
    [_, sent, call, _, heard, _] if ends_in_transmitter => (sent, call, heard)
    else => none
  }
}

// A report is one such as 59, 599 or 5NN, or is in decibels, such as -10.
fn may_be_report(field: [u8]) -> Bool { field.size >= 2 and field[0] is '1'..='5' | '+' | '-' }

// A log has no frequencies, modes or signal reports, so the first two are placeholders.
pub fn write(call: Callsign, entries: [Entry]) -> Text {
  var file = "{first_tag} 3.0\nCALLSIGN: {call}\n"
  for Entry { at, worked, sent, heard } in entries {
    when = "{time.date(at)} {utc.clock(at).replace(":", "")}"
    file += "{contact_tag} 0 XX {when} {call} {serial_text(sent)} {worked} {serial_text(heard)}\n"
  }

  file + "END-OF-LOG:\n"
}
