// What the page and the server send each other for an upload, and the rules that both hold it to.
// The page gets a `Snapshot`, works out a preview and shows it, and then sends that very `Change`,
// with the log that it was worked out for.
import ./callsign { Callsign }
import ./contest { Details }
import ./entry { Entry, LoggedEntry }
import ./log_file { Reason }
import ./log_rules { max_entries, max_entries_per_callsign }

// An upload is saved only while this is as its preview had it. The newest entry comes first.
pub data OwnLog { call: Callsign, entries: List<LoggedEntry> }

// All that a preview needs from the server, as that had it at `now`.
pub data Snapshot { log: OwnLog, details: Details, now: Moment }

// Why the form would refuse this entry, if it would.
pub fn Snapshot.objection_to(self, entry: Entry) -> Reason? {
  if log_rules.time_fault(@details, entry.at, @now) is some(fault) {
    return :bad_time(fault, entry.at)
  }

  if entry.worked == @log.call { :own_call } else { none }
}

// `removed` has the numbers of entries.
pub data Change { added: List<Entry>, removed: List<Int> }

pub const nothing_usable = "None of the file's contacts is new or already in your log."

// Why the log that would result isn't allowed, if it isn't.
pub fn Change.refusal(self, log: OwnLog) -> Text? {
  spec resulting =
    log.entries.filter(it => not @removed.has(it.number)).map(it => it.entry) + @added
  claim (result is none)
    == (1 <= resulting.size <= 1_000
      and every entry in resulting { resulting.count(other => other.worked == entry.worked) <= 20 })

  removed = Set.of(@removed)
  after = log.entries.filter(it => not removed.has(it.number)).map(it => it.entry) + @added
  if after.is_empty() { return nothing_usable }
  if after.size > max_entries {
    size = after.size.with_commas()
    return "Your log would have {size} entries, and the limit is {max_entries.with_commas()}."
  }

  for entry in after {
    count = after.count(other => other.worked == entry.worked)
    if count > max_entries_per_callsign {
      return "Your log would have {count} entries with {entry.worked}, and the limit is {max_entries_per_callsign}."
    }
  }

  none
}
