// One line of a station's log.
import json { Json }
import ./callsign { Callsign, TypedCall }
import ./contest { Minute }
import ./utc

pub type Serial = Int where 1 <= it <= max_serial, "Enter a number from 1 to 9999."

pub const max_serial = 9999

pub data Entry { at: Minute, worked: Callsign, sent: Serial, heard: Serial }

// Whoever may see an entry may see all of it.
pub Entry is Json

// An entry in its operator's own log, where its number identifies it.
pub data LoggedEntry { key number: Int, entry: Entry }

// A contact's entry is numbered by its first press of "Log it", so that a later try finds the entry
// that an earlier one made.
pub fn number_for(first_press: Moment) -> Int { first_press.micros() }

// The soonest first press that has another number than this one.
pub fn press_after(first_press: Moment) -> Moment { first_press + 1us }

// If it's blank, a new contact gets the minute of its first press. A correction has to give a time.
pub type TypedTime = Text
  where it.is_blank() or utc.read_clock(it) is not none, "Enter a time in UTC, such as 19:32."

// An entry as it's typed into a form.
pub data TypedEntry { call: TypedCall, sent: Serial, heard: Serial, time: TypedTime = "" }

pub fn Entry.typed(self) -> TypedEntry {
  TypedEntry {
    call: callsign.as_typed(@worked),
    sent: @sent,
    heard: @heard,
    time: TypedTime.of(utc.clock(@at)) else panic("a clock can be read"),
  }
}

// Serial numbers are written with three digits, as they're sent on the air.
pub fn serial_text(serial: Serial) -> Text { serial.zero_pad(3) }
