// An operator's own log. Nothing here reads anyone else's, so no answer can give one away.
import calls { Edit, Seen }
import server/backend { Now, Tx, User }
import server/private_rows { Private }
import ../share/callsign
import ../share/contest { Details, Minute }
import ../share/entry { Entry, LoggedEntry, TypedEntry, number_for }
import ../share/log_rules { clock_allowance, max_entries, max_entries_per_callsign }
import ../share/utc
import ./access
import ./state { EntryKey, State }

// A number that's higher than any in the log, for an entry that can't be numbered by a first press.
// It goes by the clock so as not to be a deleted entry's, which a screen may still show. A shared
// counter would show how busy the other logs are.
pub fn next_number(log: Map<Int, Entry>, now: Moment) -> Int {
  max(now.micros(), (log.keys().max() else 0) + 1)
}

// The newest entry comes first.
export query mine(user: User, db: State, contest_id: Int) -> List<LoggedEntry> {
  logged =
    access.own_log(db, user, contest_id).map((number, entry) => LoggedEntry { number, entry })
  logged.sorted_by(it => (it.entry.at, it.number)).reversed()
}

// A page gets all of its times from this: its clock, a contest's phase and a contact's first press.
export query time_now(_user: User, now: Now) -> Moment { now }

// `first_press` is when the operator first tried to log this contact, by the server's clock. It can
// do nothing to the entry's time that typing one couldn't. Without it, this call is the first
// press.
export mutation add(
  user: User,
  edit db: State,
  edit tx: Tx,
  contest_id: Int,
  typed: TypedEntry,
  first_press: Moment? = none,
) {
  // It's saved as it was typed, and a blank time is the minute of the first press. It takes the
  // place of no entry but an earlier try at the same contact.
  spec minute_pressed = (first_press else (old tx).now).round_down(1m)
  claim if succeeds {
    any chosen: Int {
      key: EntryKey = (contest_id, tx.user_id, chosen)
      is_same_contact =
        chosen == first_press?.micros() and has_call(old db, (contest_id, user.id, chosen), typed)
      ((old db).entries.row(key) is none or is_same_contact)
        and saves_only(db, old db, key, typed)
        and entry_at(db, key)?.at is some(at)
        and (is_time_of(at, typed.time) or (typed.time.is_blank() and at == minute_pressed))
    }
  }

  // Every try at one contact is saved in the same place, so it's never in the log twice.
  claim if succeeds and first_press is some(press) {
    key: EntryKey = (contest_id, tx.user_id, press.micros())
    if (old db).entries.row(key) is none or has_call(old db, (contest_id, user.id, key.2), typed) {
      saves_only(db, old db, key, typed)
    }
  }

  entry = accepted(db, tx, contest_id, typed, first_press: first_press)
  log = access.own_log(db, user, contest_id)

  // An earlier try's entry is replaced, unless it has been given another callsign since.
  pressed = first_press.map(number_for) else next_number(log, tx.now)
  if first_press is not none
      and access.own_entry(db, user, contest_id, pressed)?.worked == entry.worked {
    db.entries.put((contest_id, tx.user_id, pressed), Private(tx.user_id, entry))
    return
  }

  is_taken = db.entries.has((contest_id, tx.user_id, pressed))
  number = if is_taken { next_number(log, tx.now) } else { pressed }
  check_room(log, number, entry)
  db.entries.insert((contest_id, tx.user_id, number), Private(tx.user_id, entry))
}

export mutation correct(
  user: User,
  edit db: State,
  edit tx: Tx,
  contest_id: Int,
  number: Int,
  change: Edit<TypedEntry>,
) -> TypedEntry {
  // The entry is saved as it was typed, and as the reply shows it. No other is touched.
  spec key = (contest_id, (old tx).user_id, number)
  claim if succeeds { saves_only(db, old db, key, result) }
  claim if succeeds {
    entry_at(old db, (contest_id, user.id, number)) is some(before)
      and typed_over(before, change) is some(typed)
      and saves_only(db, old db, key, typed)
      and entry_at(db, key) is some(after)
      and is_time_of(after.at, typed.time)
  }

  _ = access.open_contest(db, contest_id)
  saved = access.own_entry(db, user, contest_id, number)
    else fail calls.not_found("That entry has been deleted.")
  corrected = change.over(saved.typed())
  if corrected.time.is_blank() {
    fail calls.invalid("Enter a time in UTC, such as 19:32.", field: "time")
  }

  entry = accepted(db, tx, contest_id, corrected)
  check_room(access.own_log(db, user, contest_id), number, entry)
  db.entries.put((contest_id, tx.user_id, number), Private(tx.user_id, entry))
  prove identical(typed_over(saved, change), some(corrected))
  prove saves_only(db, old db, key, corrected) and is_time_of(entry.at, corrected.time)
  entry.typed()
}

// allow(mass-assignment): the entry that was seen is only compared.
export mutation delete(
  user: User,
  edit db: State,
  edit tx: Tx,
  contest_id: Int,
  seen: Seen<LoggedEntry>,
) {
  // No other entry is touched.
  claim every key: EntryKey {
    key == (contest_id, tx.user_id, seen.value.number)
      or db.entries.row(key) == (old db).entries.row(key)
  }

  _ = access.open_contest(db, contest_id)
  _ = access.own_station(db, tx.user_id, contest_id)
  number = seen.value.number
  entry = access.own_entry(db, user, contest_id, number) else return
  seen.check_unchanged(LoggedEntry { number, entry })
  db.entries.remove((contest_id, tx.user_id, number))
}

// The row at `key` now has this callsign and these numbers, and a time within its contest's hours.
// The others are as they were.
spec fn saves_only(db: State, was: State, key: EntryKey, typed: TypedEntry) -> Bool {
  db.entries.differs_only_at(was.entries, key)
    and db.contests.row(key.0) is some(contest)
    and entry_at(db, key) is some(entry)
    and entry.worked == callsign.tidy(typed.call)
    and entry.sent == typed.sent
    and entry.heard == typed.heard
    and contest.details.starts <= entry.at <= contest.details.ends
}

spec fn has_call(db: State, key: EntryKey, typed: TypedEntry) -> Bool {
  entry_at(db, key) is some(entry) and entry.worked == callsign.tidy(typed.call)
}

spec fn entry_at(db: State, key: EntryKey) -> Entry? {
  (try db.entries.row(key)).read(private_rows.read_as(key.1))
}

spec fn typed_over(entry: Entry, change: Edit<TypedEntry>) -> TypedEntry? {
  change.over(entry.typed()) catch _ { return none }
}

spec fn is_time_of(at: Moment, typed: Str) -> Bool {
  utc.read_clock(typed) == at - at.round_down(24h)
}

// Returns the entry to save, or says why this operator can't log it.
fn accepted(
  db: State,
  tx: Tx,
  contest_id: Int,
  typed: TypedEntry,
  first_press: Moment? = none,
) -> Entry {
  details = access.open_contest(db, contest_id).details
  station = access.own_station(db, tx.user_id, contest_id)
  if tx.now < details.starts { fail calls.invalid(log_rules.not_started(details)) }

  worked = callsign.from_typed(typed.call)
  if worked == station.call {
    fail calls.invalid("That's your own callsign.", field: "call")
  }

  Entry {
    at: contact_time(details, typed.time, tx.now, first_press: first_press),
    worked,
    sent: typed.sent,
    heard: typed.heard,
  }
}

// Fails unless the log can have `entry` under this number, in place of any that's there.
fn check_room(log: Map<Int, Entry>, number: Int, entry: Entry) {
  if not log.has(number) and log.size >= max_entries {
    fail calls.invalid("Your log is full, with {max_entries.with_commas()} entries.")
  }

  if log.count((other, it) => other != number and it.worked == entry.worked)
      >= max_entries_per_callsign {
    fail calls.invalid(
      "You've logged {entry.worked} {max_entries_per_callsign} times, which is the limit.",
      field: "call",
    )
  }
}

fn contact_time(details: Details, typed: Str, now: Moment, first_press: Moment? = none) -> Minute {
  claim if succeeds {
    details.starts <= result <= details.ends and result <= now + clock_allowance
  }

  claim if succeeds {
    is_time_of(result, typed)
      or (utc.read_clock(typed) is none and result == (first_press else now).round_down(1m))
  }

  at = match utc.read_clock(typed) {
    some(of_day) => utc.next(of_day, details.starts)
    none => (first_press else now).round_down(1m)
  }

  if log_rules.time_fault(details, at, now) is some(fault) {
    message = match fault {
      :outside_contest => "Enter a time within the contest, {details.hours()}."
      :yet_to_come => "That time hasn't come yet. It's {utc.clock(now)} UTC now."
    }

    fail calls.invalid(message, field: "time")
  }

  Minute.of(at) else panic("it's a whole minute within the contest")
}
