// ADIF, the format that logging programs exchange. It's read as bytes, which its lengths count.
import time
import ./log_file { Contact, Reading }
import ./utc

// The fields that are used, by their names in the file.
type Field = qso_date | time_on | call | stx | stx_string | srx | srx_string | station_callsign

// A record is garbled if a value runs past the file's end, or if it gives one field two values, as
// when the <EOR> between two contacts is missing.
type Record { values: Map<Field, List<u8>> = Map(), is_garbled: Bool = false }

// `length` is that of the value that follows, if the tag has one. `end` is where the tag ends.
type Tag { name: Text, length: Size?, end: Size }

// Returns none if this isn't an ADIF file.
pub fn contacts(file: [u8]) -> List<Contact>? {
  var found = List<Contact>(), record = Record {}
  var at = 0, is_adif = false, may_be_header = true
  while next_tag(file, at) is some(tag) {
    at = tag.end
    if tag.length is some(length) {
      is_adif = true
      if length > file.size - at {
        record.is_garbled = true
      } else {
        record.add(tag.name, file[at..at + length])
        at += length
      }
    } else if tag.name == "eor" {
      found.push(Contact { place: found.size + 1, reading: record.reading() })
      if record.is_contact() { may_be_header = false }
      record = Record {}
    } else if tag.name == "eoh" {
      // A header's text may mention <EOR>. But if two files were joined, the first's contacts stay,
      // even one that has no end.
      if may_be_header and not record.has_time_or_number() {
        found.clear()
      } else if record.is_contact() or record.is_garbled {
        found.push(Contact { place: found.size + 1, reading: :faulty(:unreadable) })
      }

      (record, is_adif, may_be_header) = (Record {}, true, false)
    }
  }

  // The file was cut off within a contact.
  if not record.values.is_empty() or record.is_garbled {
    found.push(Contact { place: found.size + 1, reading: :faulty(:unreadable) })
  }

  if is_adif { found } else { none }
}

// Any text may come between tags, even a stray < or >.
fn next_tag(file: [u8], from: Int) -> Tag? {
  start = from + (try file[from..].find('<'))
  close = start + (try file[start..].find('>'))
  (_, inside) = file[start..close].cut_last('<')
  (name, rest) = (inside else panic("it starts with <")).cut(':')
  Tag {
    name: name.lower_ascii().utf8_lossy(),
    length: rest?.cut(':').0.parse_size_clamped(),
    end: close + 1,
  }
}

// A blank value counts as missing.
fn Record.add(edit self, name: Str, value: [u8]) {
  field = Field.from_name(name) else return
  trimmed = value.trim()
  if trimmed.is_empty() { return }
  if @values.get(field) is some(earlier) and earlier != trimmed { @is_garbled = true }
  @values[field] = trimmed
}

// A header may name the station, so that alone doesn't make a contact.
fn Record.is_contact(self) -> Bool { @values.has(:call) or @has_time_or_number() }

fn Record.has_time_or_number(self) -> Bool {
  @values.any((field, _) => field is not :call | :station_callsign)
}

fn Record.reading(self) -> Reading {
  if @is_garbled { return :faulty(:unreadable) }
  date = @values.get(:qso_date) else return :faulty(:lacks(:date))
  clock = @values.get(:time_on) else return :faulty(:lacks(:time))
  call = @values.get(:call) else return :faulty(:lacks(:call))
  sent = @values.get(:stx) else @values.get(:stx_string) else return :faulty(:lacks(:sent))
  heard = @values.get(:srx) else @values.get(:srx_string) else return :faulty(:lacks(:heard))
  at = read_minute(date, clock) else return :faulty(:unreadable)
  made_under = if @values.get(:station_callsign) is some(given) { some(given[..]) } else { none }
  log_file.reading(at, made_under, call, sent, heard)
}

// Reads YYYYMMDD, and HHMM or HHMMSS.
fn read_minute(date: [u8], clock: [u8]) -> Moment? {
  if date.size != 8 or clock.size is not 4 | 6 { return none }
  if not clock.all(c => c.is_digit()) { return none }
  digits = try date.parse_digits(10)
  day = try time.Date.of(digits / 10_000, digits / 100 % 100, digits % 100)
  day.start_of_day() + (try utc.read_clock(try clock[..4].utf8()))
}
