// Who may see and do what. Queries and mutations get their rows from these functions, and don't
// test the user themselves.
import calls
import server/backend { User }
import server/private_rows { Private }
import ../share/callsign { Callsign }
import ../share/contest { Contest }
import ../share/entry { Entry }
import ./roles { Role }
import ./state { EntryKey, SavedStation, State }

pub fn is_manager(user: User) -> Bool { user.role >= Role.manager.rank() }

// Everyone who is signed in may see every contest.
pub fn contest(db: State, id: Int) -> Contest {
  saved = db.contests.get(id)
    else fail calls.not_found("There's no such contest. It may have been deleted.")
  saved.shown(id)
}

// Every change to a contest, its stations or its logs begins here.
pub fn open_contest(db: State, id: Int) -> Contest {
  found = contest(db, id)
  if found.closed_at is not none {
    fail calls.forbidden("The logs have been closed, so nothing in this contest can be changed.")
  }

  found
}

pub fn closed_contest(db: State, id: Int) -> Contest {
  found = contest(db, id)
  if found.closed_at is none {
    fail calls.forbidden("The logs are private until a manager closes them.")
  }

  found
}

pub fn own_station(db: State, user_id: Str, contest_id: Int) -> SavedStation {
  if db.stations.get((contest_id, user_id)) is some(station) and station.status is not :withdrawn {
    return station
  }

  fail calls.forbidden("You haven't entered this contest, or your station has been withdrawn.")
}

// ## Logs
// Managers get no more than anyone else here, since they may be competing too.

// The user's entries in a contest, by their numbers.
pub fn own_log(db: State, user: User, contest_id: Int) -> Map<Int, Entry> {
  var log = Map<Int, Entry>()
  for row in db.entries.all().under((contest_id, user.id)) {
    log[row.key().2] =
      read_own(user, row.value()) else panic("a log has only its operator's entries")
  }

  log
}

pub fn own_entry(db: State, user: User, contest_id: Int, number: Int) -> Entry? {
  read_own(user, try db.entries.get((contest_id, user.id, number)))
}

pub fn read_own(user: User, stored: Private<Entry>) -> Entry? {
  claim (result is not none) == (stored.owner == user.id)

  stored.read(private_rows.read_as(user.id))
}

// The log of each station that took part, in the order that its entries were made.
pub fn closed_logs(db: State, contest_id: Int) -> Map<Callsign, List<Entry>> {
  var logs = Map<Callsign, List<Entry>>()
  for operator_id, station in db.stations_in(contest_id) {
    keys = db.entries.all().under((contest_id, operator_id)).keys()
    logs[station.call] = keys.map(key => read_closed(db, key) else panic("the contest is closed"))
  }

  logs
}

pub fn read_closed(db: State, key: EntryKey) -> Entry? {
  claim if result is not none {
    db.contests.row(key.0) is some(saved) and saved.closed_at is not none
  }

  if not db.is_closed(key.0) { return none }
  stored = try db.entries.get(key)
  stored.read(private_rows.read_as(stored.owner))
}
