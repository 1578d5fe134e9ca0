// Why a preview can't be confirmed.
import ./callsign { Callsign }
import ./contest { Minute }
import ./entry { Entry, Serial }
import ./previews { Mode, Preview }
import ./upload { OwnLog, nothing_usable }

// `mistimed` has the entries to list, if they're the reason.
pub data Refusal { why: Text, mistimed: List<Mistimed> = [] }

const logged_at_other_times = "It would log a contact twice. Either time may be the wrong one, so move the file's times, correct the entries or replace your log."

// Why the whole upload is refused, if it is.
pub fn refusal(preview: Preview, log: OwnLog, mode: Mode) -> Refusal? {
  if preview.already_there == 0 and preview.new.is_empty() {
    return Refusal { why: nothing_usable }
  }

  if mode is :add {
    found = mistimed(preview)
    if not found.is_empty() {
      return Refusal { why: logged_at_other_times, mistimed: found }
    }
  }

  Refusal { why: try preview.change(mode).refusal(log) }
}

// `in_file` is the moved time of a new contact that has the entry's callsign and both numbers.
pub data Mistimed { entry: Entry, in_file: Minute }

// The entries that no contact stands for, and that differ from a new one only in time, as when the
// file was uploaded before with another move. The oldest comes first.
fn mistimed(preview: Preview) -> List<Mistimed> {
  claim result.is_empty() == every logged in preview.unmatched {
    every added in preview.new { not is_same_exchange(logged.entry, added) }
  }

  var times_of = Map<(Callsign, Serial, Serial), List<Minute>>()
  in_order = preview.new.sorted_by(it => it.at)
  for i, entry in in_order {
    invariant every key: (Callsign, Serial, Serial) {
      times_of.has(key) == any added in in_order[..i] { without_time(added) == key }
    }

    times_of.get_or_insert(without_time(entry), []).push(entry.at)
  }

  // Like entries get like contacts' times in turn, and share the last if there are too few.
  var found = List<Mistimed>()
  for i, logged in reverse preview.unmatched {
    invariant every key: (Callsign, Serial, Serial) {
      times_of.has(key) == any added in preview.new { without_time(added) == key }
    }

    invariant found.is_empty()
      == every done in preview.unmatched[i..] { not times_of.has(without_time(done.entry)) }

    if edit times_of.get(without_time(logged.entry)) is some(times) {
      in_file = if times.size > 1 { times.remove(0) } else { times[0] }
      found.push(Mistimed { entry: logged.entry, in_file })
    }
  }

  found
}

fn without_time(entry: Entry) -> (Callsign, Serial, Serial) {
  (entry.worked, entry.sent, entry.heard)
}

pub spec fn is_same_exchange(a: Entry, b: Entry) -> Bool {
  a.worked == b.worked and a.sent == b.sent and a.heard == b.heard
}
