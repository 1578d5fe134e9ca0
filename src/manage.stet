// What managers do to a contest. An export that takes `Staff` refuses everyone else.
import calls { Edit, Seen }
import server/backend { Now, Staff, Tx }
import ../share/contest { Contest, Details }
import ./access
import ./state { Leaving, SavedContest, SavedStation, State }
import ./stations { Station }

// Returns the new contest's id.
export mutation announce(_: Staff, edit db: State, details: Details) -> Int {
  db.last_contest_id += 1
  db.contests.insert(db.last_contest_id, SavedContest { details })
  db.last_contest_id
}

// A contest to edit.
export query editable(_: Staff, db: State, id: Int) -> Contest { access.open_contest(db, id) }

export mutation update(
  _: Staff,
  now: Now,
  edit db: State,
  id: Int,
  change: Edit<Details>,
) -> Details {
  contest = access.open_contest(db, id)
  details = change.over(contest.details)

  // Entries were tested against the old hours as they were logged, and mustn't be left outside.
  may_have_entries = now >= contest.details.starts and db.stations.count_under(id) > 0
  if may_have_entries
      and (details.starts > contest.details.starts or details.ends < contest.details.ends) {
    fail calls.invalid("The contest has begun, so its hours can only be made longer.")
  }

  db.contests.put(id, SavedContest { details })
  details
}

export mutation delete(_: Staff, edit db: State, seen: Seen<Contest>) {
  contest = access.open_contest(db, seen.value.id)
  seen.check_unchanged(contest)
  if db.stations.count_under(contest.id) > 0 {
    fail calls.invalid("Someone has entered this contest, so it can't be deleted.")
  }

  db.contests.remove(contest.id)
}

// For a station that was entered by mistake, or with someone else's callsign. Its log is kept.
export mutation remove_station(
  _: Staff,
  edit db: State,
  edit tx: Tx,
  contest_id: Int,
  seen: Seen<Station>,
) {
  _ = access.open_contest(db, contest_id)
  operator_id = db.operator_of(contest_id, seen.value.call) else return
  station = db.stations.get((contest_id, operator_id)) else panic("the index has just found it")
  seen.check_unchanged(stations.shown(db, operator_id, station))
  db.stations.put((contest_id, operator_id), SavedStation {
    call: station.call,
    status: :withdrawn,
    leaving: Leaving.taken_out(tx.user_id),
  })
}
