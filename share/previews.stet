// What uploading a file would do to a log: which of its contacts are new, already there or left
// out, and which entries it lacks.
import ./contest { Minute }
import ./entry { Entry, LoggedEntry }
import ./log_file { Contact, Reading, Reason }
import ./shift { Shift }
import ./upload { Change, Snapshot }

// Why a contact is left out, unless it's already there.
fn reason_against(reading: Reading, shift: Shift, snapshot: Snapshot) -> Reason? {
  match reading {
    :faulty(reason) => reason
    :read(_, some(call)) if call != snapshot.log.call => :other_station(call)
    :read(written, _) => snapshot.objection_to(
      written.moved(shift) else return :bad_time(:outside_contest, shift.applied_to(written.at))
    )
  }
}

// The entry that would stand for a contact, if any could.
fn entry_in(reading: Reading, shift: Shift) -> Entry? {
  :read(written, _) = reading else return none
  written.moved(shift)
}

pub data LeftOut { place: Int, reason: Reason }

// The contacts are in the file's order. `unmatched` has the entries that no contact stands for.
pub data Preview {
  already_there: Int = 0,
  left_out: List<LeftOut> = [],
  new: List<Entry> = [],
  unmatched: List<LoggedEntry> = [],
}

// Everything in it goes by the moved times.
pub fn preview(contacts: [Contact], shift: Shift, snapshot: Snapshot) -> Preview {
  claim result.already_there + result.left_out.size + result.new.size == contacts.size

  // A contact is new just as many times as the file has it more often than the log does, and the
  // other way round for an entry that's left over.
  claim every entry: Entry {
    result.new.count(it => it == entry) == max(
      0,
      times_usable(contacts, shift, snapshot, entry) - times_logged(snapshot.log.entries, entry),
    )
  }

  claim every entry: Entry {
    times_logged(result.unmatched, entry)
      == max(0, times_logged(snapshot.log.entries, entry) - times_written(contacts, shift, entry))
  }

  // Each new entry is one of the file's contacts, moved by just that much.
  claim every entry in result.new {
    any contact in contacts { is_written_as(contact, shift, entry) }
  }

  // No move gets in a time that the form would refuse.
  claim every entry in result.new {
    snapshot.details.starts <= entry.at <= snapshot.details.ends and entry.at <= snapshot.now + 5m
  }

  claim every logged in result.unmatched { snapshot.log.entries.has(logged) }

  // A file of just the log's entries changes nothing, even if the form would now refuse some.
  spec is_copy_of_log = every entry: Entry {
    times_written(contacts, shift, entry) == times_logged(snapshot.log.entries, entry)
  }

  claim if is_copy_of_log { result.new.is_empty() and result.unmatched.is_empty() }

  log = snapshot.log.entries
  var already_there = 0, new = List<Entry>(), left_out = List<LeftOut>()

  // How many of each entry the log has that no contact stands for yet.
  var spare = Map<Entry, Int>()
  for i, logged in log {
    invariant every entry: Entry { (spare.get(entry) else 0) == times_logged(log[..i], entry) }

    spare.get_or_insert(logged.entry, 0) += 1
  }

  // The contacts that could be logged go first. Otherwise an equal one that was made under another
  // callsign could take the entry that an earlier upload made, and it would be logged again.
  for i, contact in contacts {
    invariant already_there + new.size == contacts[..i].count(it => is_usable(it, shift, snapshot))
    invariant every entry: Entry {
      surplus = times_logged(log, entry) - times_usable(contacts[..i], shift, snapshot, entry)
      (spare.get(entry) else 0) == max(0, surplus)
        and new.count(it => it == entry) == max(0, -surplus)
    }

    if entry_in(contact.reading, shift) is some(entry)
        and reason_against(contact.reading, shift, snapshot) is none {
      if take_one(edit spare, entry) { already_there += 1 } else { new.push(entry) }
    }
  }

  for i, contact in contacts {
    invariant already_there + new.size + left_out.size
      == i + contacts[i..].count(it => is_usable(it, shift, snapshot))
    invariant every entry: Entry {
      taken = times_written(contacts[..i], shift, entry)
        + times_usable(contacts[i..], shift, snapshot, entry)
      (spare.get(entry) else 0) == max(0, times_logged(log, entry) - taken)
    }

    reason = reason_against(contact.reading, shift, snapshot) else continue
    if entry_in(contact.reading, shift) is some(entry) and take_one(edit spare, entry) {
      already_there += 1
    } else {
      left_out.push(LeftOut { place: contact.place, reason })
    }
  }

  // Of equal entries, those that were made last are the ones left over.
  var unmatched = List<LoggedEntry>()
  for i, logged in log {
    invariant every entry: Entry {
      surplus = max(0, times_logged(log, entry) - times_written(contacts, shift, entry))
      times_logged(unmatched, entry) == min(surplus, times_logged(log[..i], entry))
        and (spare.get(entry) else 0) == surplus - times_logged(unmatched, entry)
    }

    if take_one(edit spare, logged.entry) { unmatched.push(logged) }
  }

  Preview { already_there, left_out, new, unmatched }
}

fn take_one(edit spare: Map<Entry, Int>, entry: Entry) -> Bool {
  count = spare.get(entry) else 0
  if count > 0 { spare[entry] = count - 1 }
  count > 0
}

pub type Mode = add | replace

pub fn Preview.change(self, mode: Mode) -> Change {
  Change {
    added: @new,
    removed: if mode is :replace { @unmatched.map(it => it.number) } else { [] },
  }
}

// ## What the claims are stated in. These never run.

pub spec fn times_logged(log: [LoggedEntry], entry: Entry) -> Int {
  log.count(it => it.entry == entry)
}

pub spec fn times_written(contacts: [Contact], shift: Shift, entry: Entry) -> Int {
  contacts.count(it => is_written_as(it, shift, entry))
}

pub spec fn times_usable(
  contacts: [Contact],
  shift: Shift,
  snapshot: Snapshot,
  entry: Entry,
) -> Int {
  contacts.count(it => is_usable(it, shift, snapshot) and is_written_as(it, shift, entry))
}

spec fn is_written_as(contact: Contact, shift: Shift, entry: Entry) -> Bool {
  contact.reading is :read(written, _)
    and entry.at == moved_time(written.at, shift)
    and (entry.worked, entry.sent, entry.heard) == (written.worked, written.sent, written.heard)
}

spec fn is_usable(contact: Contact, shift: Shift, snapshot: Snapshot) -> Bool {
  :read(written, made_under) = contact.reading else return false
  at = moved_time(written.at, shift)
  (made_under is none or made_under == Text(snapshot.log.call))
    and Minute.of(at) is not none
    and snapshot.details.starts <= at <= snapshot.details.ends
    and at <= snapshot.now + 5m
    and written.worked != snapshot.log.call
}

spec fn moved_time(at: Moment, shift: Shift) -> Moment {
  at + shift.minutes * if shift.direction is :later { 60s } else { -60s }
}
