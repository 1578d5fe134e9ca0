// Proofs about uploading a file again. Nothing calls this code.
import ./entry { Entry, LoggedEntry }
import ./log_file { Contact }
import ./previews { Mode, preview, times_logged, times_usable, times_written }
import ./refusals { is_same_exchange, refusal }
import ./shift { Shift }
import ./upload { OwnLog, Snapshot }

// Once a file has been added, or has replaced the log, it has nothing new if it's moved as it was
// then.
pub fn same_move_finds_nothing_new(
  contacts: [Contact],
  shift: Shift,
  before: Snapshot,
  log_after: List<LoggedEntry>,
  mode: Mode,
) -> ProofOnly<Bool> {
  claim result

  after = Snapshot { ..before, log: OwnLog { ..before.log, entries: log_after } }
  (first, second) = (preview(contacts, shift, before), preview(contacts, shift, after))
  spec was_uploaded = every entry: Entry {
    removed = if mode is :replace { times_logged(first.unmatched, entry) } else { 0 }
    times_logged(log_after, entry)
      == times_logged(before.log.entries, entry) - removed + first.new.count(it => it == entry)
  }

  prove every entry: Entry {
    times_usable(contacts, shift, after, entry) == times_usable(contacts, shift, before, entry)
  }

  prove every entry: Entry {
    times_usable(contacts, shift, before, entry) <= times_written(contacts, shift, entry)
  }

  prove if was_uploaded {
    every entry: Entry { second.new.count(it => it == entry) == 0 }
  }

  proof_only(not was_uploaded or second.new.is_empty())
}

// However a file is moved, adding it logs no contact twice. If it adds one, every entry with that
// callsign and those numbers then has a contact of its own in the file.
pub fn no_move_adds_a_contact_twice(
  contacts: [Contact],
  shift: Shift,
  before: Snapshot,
) -> ProofOnly<Bool> {
  claim result

  found = preview(contacts, shift, before)
  is_refused = refusal(found, before.log, :add) is not none
  proof_only(
    is_refused or every added in found.new {
      every entry: Entry {
        if is_same_exchange(entry, added) {
          times_logged(before.log.entries, entry) + found.new.count(it => it == entry)
            <= times_written(contacts, shift, entry)
        }
      }
    }
  )
}
