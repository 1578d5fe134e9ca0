// The contacts in a contest program's file, whichever its format.
import ./callsign { Callsign }
import ./contest { Minute }
import ./entry { Entry, Serial }
import ./log_rules { TimeFault }
import ./shift { Shift }

pub table Part | label: Str {
  date         | "date"
  time         | "time"
  call         | "callsign"
  sent         | "number sent"
  heard        | "number heard"
}

// Why a contact is left out of an upload.
pub type Reason =
  | unreadable
  | lacks(Part)
  | bad_call
  | bad_number(Part)
  | bad_time(fault: TimeFault, at: Moment)
  | other_station(call: Text)
  | own_call

// An entry as a file has it. A wrong clock can give it a time that no log could hold.
pub data FileEntry { at: Moment, worked: Callsign, sent: Serial, heard: Serial }

// Returns none if no log could hold the moved time.
pub fn FileEntry.moved(self, shift: Shift) -> Entry? {
  Entry { at: try Minute.of(shift.applied_to(@at)), worked: @worked, sent: @sent, heard: @heard }
}

// `made_under` is the callsign that the file gives for the operator's own station, if it gives one.
pub type Reading = read(entry: FileEntry, made_under: Text?) | faulty(Reason)

// `place` is its line's number, or for ADIF its record's, counting from 1.
pub data Contact { place: Int, reading: Reading }

// Reads a contact's fields as the form would.
pub fn reading(at: Moment, made_under: [u8]?, call: [u8], sent: [u8], heard: [u8]) -> Reading {
  :read(
    FileEntry {
      at,
      worked: Callsign.of(tidy(call)) else return :faulty(:bad_call),
      sent: serial(sent) else return :faulty(:bad_number(:sent)),
      heard: serial(heard) else return :faulty(:bad_number(:heard)),
    },
    made_under.map(it => tidy(it)),
  )
}

fn tidy(call: [u8]) -> Text { callsign.tidy(call.utf8_lossy()) }

fn serial(field: [u8]) -> Serial? { Serial.of(try field.to_int()) }
