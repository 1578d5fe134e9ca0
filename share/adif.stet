// ADIF, the format that logging programs exchange. It's read as bytes, which its lengths count.
import time
import ./log_file { Contact, Reading }
import ./utc

// The fields that are used, by their names in the file.
type Field = qso_date | time_on | call | stx | stx_string | srx | srx_string | station_callsign

// A record is the fields up to an <EOR>, an <EOH> or the file's end. It's garbled if a value runs
// past the file's end, or if it gives one field two values, as when an <EOR> is missing.
type Record {
  values: Map<Field, List<u8>> = Map(),
  is_garbled: Bool = false,
  ends_at: Boundary = :end_of_file,
}

type Boundary = eor | eoh | end_of_file

// `length` is that of the value that follows, if the tag has one. `end` is where the tag ends.
type Tag { name: Text, length: Size?, end: Size }

// A file is ADIF if it has a field or an <EOH> anywhere.
type Reader { file: [u8], at: Int = 0, is_adif: Bool = false, found: List<Contact> = [] }

// Returns none if this isn't an ADIF file.
pub fn contacts(file: [u8]) -> List<Contact>? {
  var reader = Reader { file }
  reader.read_opening()
  while not reader.is_done() {
    record = reader.next_record()
    reader.list(record)
  }

  if reader.is_adif { reader.found } else { none }
}

// Reads up to the end of the header, or of the first contact if that comes sooner. A header's text
// may mention <EOR> or give a callsign, so its <EOH> takes back whatever was listed.
fn Reader.read_opening(edit self) {
  while not @is_done() {
    record = @next_record()
    if record.ends_at is :eoh and not record.has_time_or_number() { return @found.clear() }
    @list(record)
    if record.is_contact() { return }
  }
}

fn Reader.list(edit self, record: Record) {
  if record.is_listed() {
    @found.push(Contact { place: @found.size + 1, reading: record.reading() })
  }
}

fn Record.is_listed(self) -> Bool {
  match @ends_at {
    :eor => true

    // This is the header of a file that was joined on, and maybe an unfinished contact before it.
    // A header can have a STATION_CALLSIGN, so it takes another field to show a contact.
    :eoh => @is_garbled or @is_contact()

    // No header follows, so any field is from a contact that was cut off.
    :end_of_file => @is_garbled or not @values.is_empty()
  }
}

fn Reader.is_done(self) -> Bool { @at == @file.size }

fn Reader.next_record(edit self) -> Record {
  var record = Record {}
  while next_tag(@file, @at) is some(tag) {
    @at = tag.end
    if tag.length is not none or tag.name == "eoh" { @is_adif = true }
    match tag.length {
      some(length) if length > @file.size - @at => record.is_garbled = true
      some(length) => {
        record.add(tag.name, @file[@at..@at + length])
        @at += length
      }
      none if tag.name == "eor" => return Record { ..record, ends_at: :eor }
      none if tag.name == "eoh" => return Record { ..record, ends_at: :eoh }
      none => {}
    }
  }

  @at = @file.size
  record
}

// Any text may come between tags, even a stray < or >.
fn next_tag(file: [u8], from: Int) -> Tag? {
  start = from + (try file[from..].find('<'))
  close = start + (try file[start..].find('>'))
  (_, inside) = file[start..close].cut_last('<')
  (name, rest) = (inside else panic("it starts with <")).cut(':')
  Tag {
    name: name.lower_ascii().utf8_lossy(),
    length: rest?.cut(':').0.parse_size_clamped(),
    end: close + 1,
  }
}

// A blank value counts as missing.
fn Record.add(edit self, name: Str, value: [u8]) {
  field = Field.from_name(name) else return
  trimmed = value.trim()
  if trimmed.is_empty() { return }
  if @values.get(field) is some(earlier) and earlier != trimmed { @is_garbled = true }
  @values[field] = trimmed
}

fn Record.is_contact(self) -> Bool { @values.has(:call) or @has_time_or_number() }

fn Record.has_time_or_number(self) -> Bool {
  @values.any((field, _) => field is not :call | :station_callsign)
}

fn Record.reading(self) -> Reading {
  if @is_garbled or @ends_at is not :eor { return :faulty(:unreadable) }
  date = @values.get(:qso_date) else return :faulty(:lacks(:date))
  clock = @values.get(:time_on) else return :faulty(:lacks(:time))
  call = @values.get(:call) else return :faulty(:lacks(:call))
  sent = @values.get(:stx) else @values.get(:stx_string) else return :faulty(:lacks(:sent))
  heard = @values.get(:srx) else @values.get(:srx_string) else return :faulty(:lacks(:heard))
  at = read_minute(date, clock) else return :faulty(:unreadable)
  made_under = if @values.get(:station_callsign) is some(given) { some(given[..]) } else { none }
  log_file.reading(at, made_under, call, sent, heard)
}

// Reads YYYYMMDD, and HHMM or HHMMSS.
fn read_minute(date: [u8], clock: [u8]) -> Moment? {
  if date.size != 8 or clock.size is not 4 | 6 { return none }
  if not clock.all(c => c.is_digit()) { return none }
  digits = try date.parse_digits(10)
  day = try time.Date.of(digits / 10_000, digits / 100 % 100, digits % 100)
  day.start_of_day() + (try utc.read_clock(try clock[..4].utf8()))
}
