// Who may see and do what. Queries and mutations get their rows from these functions, and don't
// test the user themselves.
import calls
import server/backend { User }
import server/private_rows { Private }
import ../share/contest { Contest }
import ../share/entry { Entry }
import ./check/true_reports { Logs }
import ./log_rows { Entries }
import ./roles { Role }
import ./state { EntryKey, SavedStation, State }

pub fn is_manager(user: User) -> Bool { user.role >= Role.manager.rank() }

// Everyone who is signed in may see every contest.
pub fn contest(db: State, id: Int) -> Contest {
  saved = db.contests.get(id)
    else fail calls.not_found("There's no such contest. It may have been deleted.")
  saved.shown(id)
}

// Every change to a contest, its stations or its logs begins here.
pub fn open_contest(db: State, id: Int) -> Contest {
  found = contest(db, id)
  if found.closed_at is not none {
    fail calls.forbidden("The logs have been closed, so nothing in this contest can be changed.")
  }

  found
}

pub fn closed_contest(db: State, id: Int) -> Contest {
  found = contest(db, id)
  if found.closed_at is none {
    fail calls.forbidden("The logs are private until a manager closes them.")
  }

  found
}

pub fn own_station(db: State, user_id: Str, contest_id: Int) -> SavedStation {
  if db.stations.get((contest_id, user_id)) is some(station) and station.status is not :withdrawn {
    return station
  }

  fail calls.forbidden("You haven't entered this contest, or your station has been withdrawn.")
}

// Anyone else is only told how their own station left.
pub fn sees_all_departures(db: State, user: User, contest_id: Int) -> Bool {
  is_manager(user) or db.is_closed(contest_id)
}

// ## Logs
// Managers get no more than anyone else here, since they may be competing too.

// The user's entries in a contest, by their numbers.
pub fn own_log(db: State, user: User, contest_id: Int) -> Map<Int, Entry> {
  claim every number: Int {
    if db.entries.row((contest_id, user.id, number)) is not none { result.has(number) }
  }

  open_own(user, log_rows.find(db.entries, contest_id, user.id))
}

fn open_own(user: User, rows: [log_rows.Row]) -> Map<Int, Entry> {
  var log = Map<Int, Entry>()
  for (key, stored) in rows {
    log[key.2] = read_own(user, stored) else panic("a log has only its operator's entries")
  }

  log
}

pub fn own_entry(db: State, user: User, contest_id: Int, number: Int) -> Entry? {
  read_own(user, try db.entries.get((contest_id, user.id, number)))
}

pub fn read_own(user: User, stored: Private<Entry>) -> Entry? {
  claim (result is not none) == (stored.owner == user.id)

  stored.read(private_rows.read_as(user.id))
}

// The log of each station that took part, in the order of its entries' numbers.
pub fn closed_logs(db: State, contest_id: Int) -> Logs {
  claim are_saved_logs(result, db, contest_id)
  claim are_listed(result, db.stations_in(contest_id), db.entries, contest_id)

  stations = db.stations_in(contest_id)
  listed = stations.entry_list()
    .map(it => MapEntry { key: it.value.call, value: closed_log(db, contest_id, it.key) })

  logs = Map.of(listed, it => (it.key, it.value))
  if logs.size < listed.size { panic("the store lets no two stations share a callsign") }
  logs
}

fn closed_log(db: State, contest_id: Int, operator_id: Str) -> List<Entry> {
  claim identical(result, saved_log(db.entries, contest_id, operator_id))

  rows = log_rows.find(db.entries, contest_id, operator_id)
  rows.map(((key, _)) => read_closed(db, key) else panic("the contest is closed"))
}

// The logs are in their stations' order too, so that privacy.stet knows the result exactly.
pub spec fn are_listed(
  logs: Logs,
  stations: Map<Text, SavedStation>,
  entries: Entries,
  contest_id: Int,
) -> Bool {
  opaque

  logs.size == stations.size and every i, it in stations.entry_list() {
    found = logs.entry_list()[i]
    found.key == it.value.call and identical(found.value, saved_log(entries, contest_id, it.key))
  }
}

// Each station that wasn't withdrawn has its own log under its callsign, and there are no others.
pub spec fn are_saved_logs(logs: Logs, db: State, contest_id: Int) -> Bool {
  (every id: Text {
    if db.station_in(contest_id, id) is some(station) {
      logs.get(station.call) is some(log) and log == saved_log(db.entries, contest_id, id)
    }
  })
    and every call, _ in logs {
      any id: Text { db.station_in(contest_id, id)?.call == call }
    }
}

pub spec fn saved_log(entries: Entries, contest_id: Int, operator_id: Str) -> [Entry] {
  log_rows.saved(entries, contest_id, operator_id)
    .filter_map(((_, stored)) => stored.read(private_rows.read_as(stored.owner)))
}

pub fn read_closed(db: State, key: EntryKey) -> Entry? {
  claim if result is not none {
    db.contests.row(key.0) is some(saved) and saved.closed_at is not none
  }

  claim if result is some(entry) {
    db.entries.row(key) is some(stored) and stored == Private(stored.owner, entry)
  }

  if not db.is_closed(key.0) { return none }
  stored = try db.entries.get(key)
  stored.read(private_rows.read_as(stored.owner))
}
