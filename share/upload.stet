// What uploading a file would do to a log. The page works this out and shows it, and then sends the
// server that very `Change`, with the log that it was worked out for.
import ./adif
import ./cabrillo
import ./callsign { Callsign }
import ./contest { Details }
import ./entry { Entry, LoggedEntry }
import ./log_file { Contact, Reading, Reason }
import ./log_rules { max_entries, max_entries_per_callsign }

pub type Format = cabrillo | adif
pub data LogFile { format: Format, contacts: List<Contact> }

// Returns none if the file is of neither kind.
pub fn read_file(bytes: [u8]) -> LogFile? {
  file = bytes.strip_prefix("\u{FEFF}") else bytes
  if cabrillo.contacts(file) is some(contacts) { return LogFile { format: :cabrillo, contacts } }
  LogFile { format: :adif, contacts: try adif.contacts(file) }
}

// An upload is saved only while this is as its preview had it. The newest entry comes first.
pub data OwnLog { call: Callsign, entries: List<LoggedEntry> }

pub fn OwnLog.download(self) -> Text {
  cabrillo.write(@call, @entries.map(it => it.entry).reversed())
}

// All that a preview depends on, as the server had it at `now`.
pub data Snapshot { log: OwnLog, details: Details, now: Moment }

// Why the form would refuse this entry, if it would.
pub fn Snapshot.objection_to(self, entry: Entry) -> Reason? {
  if log_rules.time_fault(@details, entry.at, @now) is some(fault) { return :bad_time(fault) }
  if entry.worked == @log.call { :own_call } else { none }
}

// Why a contact is left out, unless it's already there.
fn Snapshot.reason_against(self, reading: Reading) -> Reason? {
  match reading {
    :faulty(reason) => reason
    :read(_, some(call)) if call != @log.call => :other_station(call)
    :read(entry, _) => @objection_to(entry)
  }
}

pub data LeftOut { place: Int, reason: Reason }

// The contacts are in the file's order. `unmatched` has the entries that no contact stands for.
pub data Preview {
  already_there: Int = 0,
  left_out: List<LeftOut> = [],
  new: List<Entry> = [],
  unmatched: List<LoggedEntry> = [],
}

pub fn preview(contacts: [Contact], snapshot: Snapshot) -> Preview {
  var found = Preview {}

  // How many of each entry the log has that no contact stands for yet.
  var spare = Map<Entry, Int>()
  for logged in snapshot.log.entries { spare.get_or_insert(logged.entry, 0) += 1 }

  // The contacts that could be logged go first. Otherwise an equal one that was made under another
  // callsign could take the entry that an earlier upload made, and it would be logged again.
  for contact in contacts {
    if contact.reading is :read(entry, _) and snapshot.reason_against(contact.reading) is none {
      if take_one(edit spare, entry) { found.already_there += 1 } else { found.new.push(entry) }
    }
  }

  for contact in contacts {
    reason = snapshot.reason_against(contact.reading) else continue
    if contact.reading is :read(entry, _) and take_one(edit spare, entry) {
      found.already_there += 1
    } else {
      found.left_out.push(LeftOut { place: contact.place, reason })
    }
  }

  // Of equal entries, those that were made last are the ones left over.
  for logged in snapshot.log.entries {
    if take_one(edit spare, logged.entry) { found.unmatched.push(logged) }
  }

  found
}

fn take_one(edit spare: Map<Entry, Int>, entry: Entry) -> Bool {
  count = spare.get(entry) else 0
  if count > 0 { spare[entry] = count - 1 }
  count > 0
}

pub type Mode = add | replace

// `removed` has the numbers of entries.
pub data Change { added: List<Entry>, removed: List<Int> }

pub fn Preview.change(self, mode: Mode) -> Change {
  Change {
    added: @new,
    removed: if mode is :replace { @unmatched.map(it => it.number) } else { [] },
  }
}

const nothing_usable = "None of the file's contacts is new or already in your log."

// Why the whole upload is refused, if it is.
pub fn Preview.refusal(self, log: OwnLog, mode: Mode) -> Text? {
  if @already_there == 0 and @new.is_empty() { return nothing_usable }
  @change(mode).refusal(log)
}

pub fn Change.refusal(self, log: OwnLog) -> Text? {
  removed = Set.of(@removed)
  after = log.entries.filter(it => not removed.has(it.number)).map(it => it.entry) + @added
  if after.is_empty() { return nothing_usable }
  if after.size > max_entries {
    size = after.size.with_commas()
    return "Your log would have {size} entries, and the limit is {max_entries.with_commas()}."
  }

  for entry in after {
    count = after.count(other => other.worked == entry.worked)
    if count > max_entries_per_callsign {
      return "Your log would have {count} entries with {entry.worked}, and the limit is {max_entries_per_callsign}."
    }
  }

  none
}
