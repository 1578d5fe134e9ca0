// Uploading to an operator's own log. The page reads the file and makes the preview, so the server
// only gets entries, which it holds to the same rules as typed ones.
import calls { Seen }
import server/backend { Now, Tx, User }
import server/private_rows { Private }
import ../share/entry { Entry }
import ../share/log_rules
import ../share/upload { Change, OwnLog, Snapshot }
import ./access
import ./log_rows { Entries }
import ./logs
import ./state { EntryKey, State }

export query own_log(user: User, db: State, contest_id: Int) -> OwnLog {
  _ = access.open_contest(db, contest_id)
  station = access.own_station(db, user.id, contest_id)
  OwnLog { call: station.call, entries: logs.mine(user, db, contest_id) }
}

// This refuses anyone who can't upload now.
export query snapshot(user: User, now: Now, db: State, contest_id: Int) -> Snapshot {
  log = own_log(user, db, contest_id)
  details = access.contest(db, contest_id).details
  if now < details.starts { fail calls.invalid(log_rules.not_started(details)) }
  Snapshot { log, details, now }
}

// allow(mass-assignment): the log that was seen is only compared.
export mutation confirm(
  user: User,
  edit db: State,
  edit tx: Tx,
  contest_id: Int,
  seen: Seen<OwnLog>,
  change: Change,
) {
  // The log and the callsign were as the preview had them, and just this change is made. What it
  // adds is numbered after every entry that was there.
  claim if succeeds {
    (old db).station_in(contest_id, user.id)?.call == seen.value.call
      and seen.value.entries == logs.mine(user, old db, contest_id)
  }

  claim if succeeds {
    any from: Int {
      is_applied(db.entries, (old db).entries, contest_id, tx.user_id, change, from)
        and every number: Int {
          if number >= from { (old db).entries.row((contest_id, user.id, number)) is none }
        }
    }
  }

  // Whatever is sent, nothing gets in that's outside the contest, far ahead or with oneself.
  claim if succeeds {
    db.contests.row(contest_id) is some(contest) and every entry in change.added {
      contest.details.starts <= entry.at <= contest.details.ends
        and entry.at <= tx.now + 5m
        and entry.worked != seen.value.call
    }
  }

  claim if succeeds { change.refusal(seen.value) is none }

  current = snapshot(user, tx.now, db, contest_id)
  seen.check_unchanged(current.log, "Your log or your callsign has changed since the preview.")
  if change.refusal(current.log) is some(why) { fail calls.invalid(why) }
  if change.added.any(entry => current.objection_to(entry) is not none) {
    fail calls.invalid("One of these contacts can't be logged. Choose the file again.")
  }

  // This comes before any removal, so that a removed entry's number isn't used again.
  first = logs.next_number(access.own_log(db, user, contest_id), tx.now)
  apply(edit db.entries, contest_id, tx.user_id, change, first)
  prove is_applied(db.entries, (old db).entries, contest_id, tx.user_id, change, first)
}

// The added entries are numbered from `first`, in their order.
fn apply(edit entries: Entries, contest_id: Int, operator_id: Text, change: Change, first: Int) {
  claim is_applied(entries, old entries, contest_id, operator_id, change, first)

  for number in change.removed { entries.remove((contest_id, operator_id, number)) }
  for i, entry in change.added {
    entries.insert((contest_id, operator_id, first + i), Private(operator_id, entry))
  }
}

spec fn is_applied(
  entries: Entries,
  was: Entries,
  contest_id: Int,
  operator_id: Text,
  change: Change,
  first: Int,
) -> Bool {
  every key: EntryKey {
    is_own = key.0 == contest_id and key.1 == operator_id
    if is_own and first <= key.2 < first + change.added.size {
      identical(entries.row(key), some(Private(operator_id, change.added[key.2 - first])))
    } else if is_own and change.removed.has(key.2) {
      entries.row(key) is none
    } else {
      identical(entries.row(key), was.row(key))
    }
  }
}
