// What managers do to a contest. An export that takes `Staff` refuses everyone else.
import calls { Edit, Seen }
import server/backend { Staff }
import ../share/contest { Contest, Details }
import ./access
import ./state { SavedContest, State }

// Returns the new contest's id.
export mutation announce(_: Staff, edit db: State, details: Details) -> Int {
  db.last_contest_id += 1
  db.contests.insert(db.last_contest_id, SavedContest { details })
  db.last_contest_id
}

// A contest to edit.
export query editable(_: Staff, db: State, id: Int) -> Contest { access.open_contest(db, id) }

export mutation update(_: Staff, edit db: State, id: Int, change: Edit<Details>) -> Details {
  contest = access.open_contest(db, id)
  details = change.over(contest.details)
  db.contests.put(id, SavedContest { details })
  details
}

export mutation delete(_: Staff, edit db: State, seen: Seen<Contest>) {
  contest = access.open_contest(db, seen.value.id)
  seen.check_unchanged(contest)
  db.contests.remove(contest.id)
}
