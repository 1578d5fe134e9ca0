// What the server saves, and the rules that every change follows. Rows are held in memory, and each
// change is synced to a log on disk before the reply is sent.
import server/members
import server/private_rows { Private }
import server/saved_state
import server/store
import ../share/callsign { Callsign }
import ../share/contest { Contest, Details }
import ../share/entry { Entry }
import ../share/checked_log { CheckedEntry, Standing }
import ./closing
import ./roles { Role }

pub type UserName = Text
  where not it.is_blank() and it.char_count() <= 100, "Enter a name of up to 100 characters."

pub data SavedContest { details: Details, closed_at: Moment? = none }

pub fn SavedContest.shown(self, id: Int) -> Contest {
  Contest { id, details: @details, closed_at: @closed_at }
}

// A withdrawn station keeps its row, so that it can be listed and its log belongs to something.
pub type StationStatus = logging | finished | withdrawn

pub type Leaving = withdrew | taken_out(manager_id: Text)

// `leaving` says how a withdrawn station left, unless it did so before that was recorded.
pub data SavedStation { call: Callsign, status: StationStatus, leaving: Leaving? = none }

// A contest's id, and an operator's user id.
pub type StationKey = (Int, Text)

pub data StationIndexes { call: store.Index<(Int, Text)> }

pub StationIndexes is store.Indexes<StationKey, SavedStation> {
  fn add_keys(edit self, key: StationKey, station: SavedStation) {
    if station.status is not :withdrawn { @call.add_unique((key.0, station.call)) }
  }
}

// A contest's id, an operator's user id, and the entry's number in that log.
pub type EntryKey = (Int, Text, Int)

pub type State {
  // By user id. Others are shown these, and not email addresses.
  pub names: store.Table<Text, UserName> = store.Table(),
  pub contests: store.Table<Int, SavedContest> = store.Table(),  // by id
  pub last_contest_id: Int = 0,  // A deleted contest's id isn't used again.
  pub stations: store.Table<StationKey, SavedStation, store.InMemory, StationIndexes> =
    store.Table(),
  // Only access.stet can look inside these.
  pub entries: store.Table<EntryKey, Private<Entry>> = store.Table(),
  // These two are filled as a contest closes. A checked log is found by its contest and callsign.
  pub standings: store.Table<Int, List<Standing>> = store.Table(),
  pub checked_logs: store.Table<(Int, Text), List<CheckedEntry>> = store.Table(),
}

pub State is store.Tables

pub fn State.is_open(self, contest_id: Int) -> Bool {
  // The rules rest on this, so only this claim would notice if it let a closed contest through.
  claim result == (@contests.row(contest_id) is some(saved) and saved.closed_at is none)

  @contests.get(contest_id) is some(contest) and contest.closed_at is none
}

pub fn State.is_closed(self, contest_id: Int) -> Bool {
  claim result == (@contests.row(contest_id) is some(saved) and saved.closed_at is not none)

  @contests.get(contest_id) is some(contest) and contest.closed_at is not none
}

// An operator's station, if it's taking part in this contest.
pub spec fn State.station_in(self, contest_id: Int, operator_id: Text) -> SavedStation? {
  station = try @stations.row((contest_id, operator_id))
  if station.status is :withdrawn { none } else { station }
}

// The stations that are taking part in a contest, by their operators' ids.
pub fn State.stations_in(self, contest_id: Int) -> Map<Text, SavedStation> {
  claim every id: Text { result.get(id) == @station_in(contest_id, id) }

  var found = Map<Text, SavedStation>()
  for row in @stations.all().under(contest_id) {
    invariant every id: Text {
      found.get(id)
        == if _rest.rows_left().has((contest_id, id)) { none } else { @station_in(contest_id, id) }
    }

    station = row.value()
    if station.status is not :withdrawn { found[row.key().1] = station }
  }

  found
}

// The stations that entered a contest and aren't taking part, by their operators' ids.
pub fn State.stations_that_left(self, contest_id: Int) -> Map<Text, SavedStation> {
  claim every id: Text { result.get(id) == @station_that_left(contest_id, id) }

  var found = Map<Text, SavedStation>()
  for row in @stations.all().under(contest_id) {
    invariant every id: Text {
      found.get(id)
        == if _rest.rows_left().has((contest_id, id)) {
          none
        } else {
          @station_that_left(contest_id, id)
        }
    }

    station = row.value()
    if station.status is :withdrawn { found[row.key().1] = station }
  }

  found
}

// So everyone who entered has either this or a `station_in`, and never both.
spec fn State.station_that_left(self, contest_id: Int, operator_id: Text) -> SavedStation? {
  if @station_in(contest_id, operator_id) is not none { return none }
  @stations.row((contest_id, operator_id))
}

pub fn State.operator_of(self, contest_id: Int, call: Str) -> Text? {
  (key, _) = try @stations.find(it => it.call, (contest_id, call))
  key.1
}

pub const database = saved_state.Database<State>.new()

// Users sign in with an email address that they've shown is theirs. Their session is in a cookie.
pub const store_options: saved_state.Options = saved_state.Options {
  members: members.Options {
    token_transport: :cookie,
    names: :confirmed_emails,
    top_role: Role.admin.rank(),  // so that an admin who leaves can be removed by another
  },
}

pub State is saved_state.Stored {
  keeps_members = true
  keeps_jobs = true
  staff_role = Role.manager.rank()  // The lowest rank for an export that takes `Staff`.

  // This runs after every change, and nothing is saved if a rule is broken. Each `proved require`
  // has `stet prove` show that no mutation can break that rule.
  fn rules(before: State, after: State, edit tx: saved_state.Tx) {
    State { names, contests, last_contest_id: _, stations, entries, standings, checked_logs } =
      after
    is_manager = tx.role >= Role.manager.rank()

    only_own_name = names.all_changes(before.names, (user_id, _, _) => user_id == tx.user_id)
    tx.guard_rule("only a manager sets someone else's name", only_own_name or is_manager)

    by_manager = contests.all_changes(before.contests, (_, _, _) => is_manager)
    kept_by_manager =
      tx.keeps_rule("only a manager announces, edits or closes a contest", by_manager)
    proved require kept_by_manager

    only_open_contests =
      contests.all_old_rows(before.contests, contest => contest.closed_at is none)
    kept_closed = tx.keeps_rule("a closed contest is never changed or reopened", only_open_contests)
    proved require kept_closed

    stations_in_time = stations.all_changes(before.stations, (key, _, _) => before.is_open(key.0))
    kept_stations_in_time = tx.keeps_rule("no station changes after closing", stations_in_time)
    proved require kept_stations_in_time

    only_own_station = stations.all_changes(before.stations, (key, was, now) => {
      is_taken_out = was is some(station)
        and now == SavedStation {
          call: station.call,
          status: :withdrawn,
          leaving: Leaving.taken_out(tx.user_id),
        }

      key.1 == tx.user_id or (is_manager and is_taken_out)
    })

    kept_own_station = tx.keeps_rule(
      "only its operator changes a station, but a manager can take it out",
      only_own_station,
    )
    proved require kept_own_station

    leaves_openly = stations.all_changes(before.stations, (key, _, now) => {
      station = now else return false
      match station.leaving {
        none => station.status is not :withdrawn
        some(:withdrew) => key.1 == tx.user_id
        some(:taken_out(manager_id)) => is_manager and manager_id == tx.user_id
      }
    })

    kept_open = tx.keeps_rule("a station only leaves in the name of whoever did it", leaves_openly)
    proved require kept_open

    none_entered = contests.all_changes(before.contests, (id, _, now) => {
      now is not none or stations.count_under(id) == 0
    })

    kept_entered = tx.keeps_rule("a contest that someone has entered isn't deleted", none_entered)
    proved require kept_entered

    entries_in_time = entries.all_changes(before.entries, (key, _, _) => before.is_open(key.0))
    kept_entries_in_time = tx.keeps_rule("no log changes after closing", entries_in_time)
    proved require kept_entries_in_time

    only_own_log = entries.all_changes(before.entries, (key, _, now) => {
      key.1 == tx.user_id and (now is none or now?.owner == tx.user_id)
    })

    kept_own_log = tx.keeps_rule("only its operator changes a log", only_own_log)
    proved require kept_own_log

    only_at_closing = standings.all_changes(
      before.standings,
      (id, _, _) => before.is_open(id) and after.is_closed(id),
    )
      and checked_logs.all_changes(
        before.checked_logs,
        (key, _, _) => before.is_open(key.0) and after.is_closed(key.0),
      )
    kept_results = tx.keeps_rule("results are written only as a contest closes", only_at_closing)
    proved require kept_results

    // However a contest comes to be closed, its results are the check of its logs. This has no
    // guard, which would have to run the check again.
    if not tx.skips_proof {
      proved require every id: Int {
        if after.is_closed(id) and not before.is_closed(id) { closing.has_true_results(after, id) }
      }
    }
  }
}
