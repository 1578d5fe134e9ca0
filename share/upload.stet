// What uploading a file would do to a log. The page works this out and shows it, and then sends the
// server that very `Change`, with the log that it was worked out for.
import ./adif
import ./cabrillo
import ./callsign { Callsign }
import ./contest { Details, Minute }
import ./entry { Entry, LoggedEntry, Serial }
import ./log_file { Contact, Reading, Reason }
import ./log_rules { max_entries, max_entries_per_callsign }
import ./shift { Shift }

pub type Format = cabrillo | adif
pub data LogFile { format: Format, contacts: List<Contact> }

// Returns none if the file is of neither kind.
pub fn read_file(bytes: [u8]) -> LogFile? {
  file = bytes.strip_prefix("\u{FEFF}") else bytes
  if cabrillo.contacts(file) is some(contacts) { return LogFile { format: :cabrillo, contacts } }
  LogFile { format: :adif, contacts: try adif.contacts(file) }
}

// An upload is saved only while this is as its preview had it. The newest entry comes first.
pub data OwnLog { call: Callsign, entries: List<LoggedEntry> }

pub fn OwnLog.download(self) -> Text {
  cabrillo.write(@call, @entries.map(it => it.entry).reversed())
}

// All that a preview needs from the server, as that had it at `now`.
pub data Snapshot { log: OwnLog, details: Details, now: Moment }

// Why the form would refuse this entry, if it would.
pub fn Snapshot.objection_to(self, entry: Entry) -> Reason? {
  if log_rules.time_fault(@details, entry.at, @now) is some(fault) {
    return :bad_time(fault, entry.at)
  }

  if entry.worked == @log.call { :own_call } else { none }
}

// Why a contact is left out, unless it's already there.
fn Snapshot.reason_against(self, reading: Reading, shift: Shift) -> Reason? {
  match reading {
    :faulty(reason) => reason
    :read(_, some(call)) if call != @log.call => :other_station(call)
    :read(written, _) => @objection_to(
      written.moved(shift) else return :bad_time(:outside_contest, shift.applied_to(written.at))
    )
  }
}

// The entry that would stand for a contact, if any could.
fn entry_in(reading: Reading, shift: Shift) -> Entry? {
  :read(written, _) = reading else return none
  written.moved(shift)
}

pub data LeftOut { place: Int, reason: Reason }

// The contacts are in the file's order. `unmatched` has the entries that no contact stands for.
pub data Preview {
  already_there: Int = 0,
  left_out: List<LeftOut> = [],
  new: List<Entry> = [],
  unmatched: List<LoggedEntry> = [],
}

// Everything in it goes by the moved times.
pub fn preview(contacts: [Contact], shift: Shift, snapshot: Snapshot) -> Preview {
  claim result.already_there + result.left_out.size + result.new.size == contacts.size

  // A contact is new just as many times as the file has it more often than the log does, and the
  // other way round for an entry that's left over.
  claim every entry: Entry {
    result.new.count(it => it == entry) == max(
      0,
      times_usable(contacts, shift, snapshot, entry) - times_logged(snapshot.log.entries, entry),
    )
  }

  claim every entry: Entry {
    times_logged(result.unmatched, entry)
      == max(0, times_logged(snapshot.log.entries, entry) - times_written(contacts, shift, entry))
  }

  // Each new entry is one of the file's contacts, moved by just that much.
  claim every entry in result.new {
    any contact in contacts { is_written_as(contact, shift, entry) }
  }

  // No move gets in a time that the form would refuse.
  claim every entry in result.new {
    snapshot.details.starts <= entry.at <= snapshot.details.ends and entry.at <= snapshot.now + 5m
  }

  claim every logged in result.unmatched { snapshot.log.entries.has(logged) }

  // A file of just the log's entries changes nothing, even if the form would now refuse some.
  spec is_copy_of_log = every entry: Entry {
    times_written(contacts, shift, entry) == times_logged(snapshot.log.entries, entry)
  }

  claim if is_copy_of_log { result.new.is_empty() and result.unmatched.is_empty() }

  log = snapshot.log.entries
  var already_there = 0, new = List<Entry>(), left_out = List<LeftOut>()

  // How many of each entry the log has that no contact stands for yet.
  var spare = Map<Entry, Int>()
  for i, logged in log {
    invariant every entry: Entry { (spare.get(entry) else 0) == times_logged(log[..i], entry) }

    spare.get_or_insert(logged.entry, 0) += 1
  }

  // The contacts that could be logged go first. Otherwise an equal one that was made under another
  // callsign could take the entry that an earlier upload made, and it would be logged again.
  for i, contact in contacts {
    invariant already_there + new.size == contacts[..i].count(it => is_usable(it, shift, snapshot))
    invariant every entry: Entry {
      surplus = times_logged(log, entry) - times_usable(contacts[..i], shift, snapshot, entry)
      (spare.get(entry) else 0) == max(0, surplus)
        and new.count(it => it == entry) == max(0, -surplus)
    }

    if entry_in(contact.reading, shift) is some(entry)
        and snapshot.reason_against(contact.reading, shift) is none {
      if take_one(edit spare, entry) { already_there += 1 } else { new.push(entry) }
    }
  }

  for i, contact in contacts {
    invariant already_there + new.size + left_out.size
      == i + contacts[i..].count(it => is_usable(it, shift, snapshot))
    invariant every entry: Entry {
      taken = times_written(contacts[..i], shift, entry)
        + times_usable(contacts[i..], shift, snapshot, entry)
      (spare.get(entry) else 0) == max(0, times_logged(log, entry) - taken)
    }

    reason = snapshot.reason_against(contact.reading, shift) else continue
    if entry_in(contact.reading, shift) is some(entry) and take_one(edit spare, entry) {
      already_there += 1
    } else {
      left_out.push(LeftOut { place: contact.place, reason })
    }
  }

  // Of equal entries, those that were made last are the ones left over.
  var unmatched = List<LoggedEntry>()
  for i, logged in log {
    invariant every entry: Entry {
      surplus = max(0, times_logged(log, entry) - times_written(contacts, shift, entry))
      times_logged(unmatched, entry) == min(surplus, times_logged(log[..i], entry))
        and (spare.get(entry) else 0) == surplus - times_logged(unmatched, entry)
    }

    if take_one(edit spare, logged.entry) { unmatched.push(logged) }
  }

  Preview { already_there, left_out, new, unmatched }
}

fn take_one(edit spare: Map<Entry, Int>, entry: Entry) -> Bool {
  count = spare.get(entry) else 0
  if count > 0 { spare[entry] = count - 1 }
  count > 0
}

spec fn times_logged(log: [LoggedEntry], entry: Entry) -> Int { log.count(it => it.entry == entry) }

spec fn times_written(contacts: [Contact], shift: Shift, entry: Entry) -> Int {
  contacts.count(it => is_written_as(it, shift, entry))
}

spec fn times_usable(contacts: [Contact], shift: Shift, snapshot: Snapshot, entry: Entry) -> Int {
  contacts.count(it => is_usable(it, shift, snapshot) and is_written_as(it, shift, entry))
}

spec fn is_written_as(contact: Contact, shift: Shift, entry: Entry) -> Bool {
  contact.reading is :read(written, _)
    and entry.at == moved_time(written.at, shift)
    and (entry.worked, entry.sent, entry.heard) == (written.worked, written.sent, written.heard)
}

spec fn is_usable(contact: Contact, shift: Shift, snapshot: Snapshot) -> Bool {
  :read(written, made_under) = contact.reading else return false
  at = moved_time(written.at, shift)
  (made_under is none or made_under == Text(snapshot.log.call))
    and Minute.of(at) is not none
    and snapshot.details.starts <= at <= snapshot.details.ends
    and at <= snapshot.now + 5m
    and written.worked != snapshot.log.call
}

spec fn moved_time(at: Moment, shift: Shift) -> Moment {
  at + shift.minutes * if shift.direction is :later { 60s } else { -60s }
}

// Once a file has been added, or has replaced the log, it has nothing new if it's moved as it was
// then. Nothing calls this.
pub fn is_not_logged_twice(
  contacts: [Contact],
  shift: Shift,
  before: Snapshot,
  log_after: List<LoggedEntry>,
  mode: Mode,
) -> ProofOnly<Bool> {
  claim result

  after = Snapshot { ..before, log: OwnLog { ..before.log, entries: log_after } }
  (first, second) = (preview(contacts, shift, before), preview(contacts, shift, after))
  spec was_uploaded = every entry: Entry {
    removed = if mode is :replace { times_logged(first.unmatched, entry) } else { 0 }
    times_logged(log_after, entry)
      == times_logged(before.log.entries, entry) - removed + first.new.count(it => it == entry)
  }

  prove every entry: Entry {
    times_usable(contacts, shift, after, entry) == times_usable(contacts, shift, before, entry)
  }

  prove every entry: Entry {
    times_usable(contacts, shift, before, entry) <= times_written(contacts, shift, entry)
  }

  prove if was_uploaded {
    every entry: Entry { second.new.count(it => it == entry) == 0 }
  }

  proof_only(not was_uploaded or second.new.is_empty())
}

// However a file is moved, adding it logs no contact twice. If it adds one, every entry with that
// callsign and those numbers then has a contact of its own in the file. Nothing calls this.
pub fn adds_no_contact_twice(
  contacts: [Contact],
  shift: Shift,
  before: Snapshot,
) -> ProofOnly<Bool> {
  claim result

  found = preview(contacts, shift, before)
  is_refused = found.refusal(before.log, :add) is not none
  proof_only(
    is_refused or every added in found.new {
      every entry: Entry {
        if is_same_exchange(entry, added) {
          times_logged(before.log.entries, entry) + found.new.count(it => it == entry)
            <= times_written(contacts, shift, entry)
        }
      }
    }
  )
}

spec fn is_same_exchange(a: Entry, b: Entry) -> Bool {
  a.worked == b.worked and a.sent == b.sent and a.heard == b.heard
}

pub type Mode = add | replace

// `removed` has the numbers of entries.
pub data Change { added: List<Entry>, removed: List<Int> }

pub fn Preview.change(self, mode: Mode) -> Change {
  Change {
    added: @new,
    removed: if mode is :replace { @unmatched.map(it => it.number) } else { [] },
  }
}

// `in_file` is the moved time of a new contact that has the entry's callsign and both numbers.
pub data Mistimed { entry: Entry, in_file: Minute }

// The entries that no contact stands for, and that differ from a new one only in time, as when the
// file was uploaded before with another move. The oldest comes first.
pub fn Preview.mistimed(self) -> List<Mistimed> {
  claim result.is_empty() == every logged in @unmatched {
    every added in @new { not is_same_exchange(logged.entry, added) }
  }

  var times_of = Map<(Callsign, Serial, Serial), List<Minute>>()
  in_order = @new.sorted_by(it => it.at)
  for i, entry in in_order {
    invariant every key: (Callsign, Serial, Serial) {
      times_of.has(key) == any added in in_order[..i] { without_time(added) == key }
    }

    times_of.get_or_insert(without_time(entry), []).push(entry.at)
  }

  // Like entries get like contacts' times in turn, and share the last if there are too few.
  var found = List<Mistimed>()
  for i, logged in reverse @unmatched {
    invariant every key: (Callsign, Serial, Serial) {
      times_of.has(key) == any added in @new { without_time(added) == key }
    }

    invariant found.is_empty()
      == every done in @unmatched[i..] { not times_of.has(without_time(done.entry)) }

    if edit times_of.get(without_time(logged.entry)) is some(times) {
      in_file = if times.size > 1 { times.remove(0) } else { times[0] }
      found.push(Mistimed { entry: logged.entry, in_file })
    }
  }

  found
}

fn without_time(entry: Entry) -> (Callsign, Serial, Serial) {
  (entry.worked, entry.sent, entry.heard)
}

const nothing_usable = "None of the file's contacts is new or already in your log."

const logged_at_other_times = "It would log a contact twice. Either time may be the wrong one, so move the file's times, correct the entries or replace your log."

// Why the whole upload is refused, if it is.
pub fn Preview.refusal(self, log: OwnLog, mode: Mode) -> Text? {
  if @already_there == 0 and @new.is_empty() { return nothing_usable }
  if mode is :add and not @mistimed().is_empty() { return logged_at_other_times }
  @change(mode).refusal(log)
}

pub fn Change.refusal(self, log: OwnLog) -> Text? {
  spec resulting =
    log.entries.filter(it => not @removed.has(it.number)).map(it => it.entry) + @added
  claim (result is none)
    == (1 <= resulting.size <= 1_000
      and every entry in resulting { resulting.count(other => other.worked == entry.worked) <= 20 })

  removed = Set.of(@removed)
  after = log.entries.filter(it => not removed.has(it.number)).map(it => it.entry) + @added
  if after.is_empty() { return nothing_usable }
  if after.size > max_entries {
    size = after.size.with_commas()
    return "Your log would have {size} entries, and the limit is {max_entries.with_commas()}."
  }

  for entry in after {
    count = after.count(other => other.worked == entry.worked)
    if count > max_entries_per_callsign {
      return "Your log would have {count} entries with {entry.worked}, and the limit is {max_entries_per_callsign}."
    }
  }

  none
}
