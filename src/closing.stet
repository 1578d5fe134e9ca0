// Closing a contest's logs. They're checked in the same change, and the results are saved, so no
// entry can slip in between, and a later version of the check can't rewrite an old contest.
import calls { Seen }
import server/backend { Staff, Tx }
import ../share/callsign { Callsign }
import ../share/contest { Contest }
import ./access
import ./check/findings
import ./check/standings
import ./state { SavedContest, State }

// What a manager's decision to close depends on. `unfinished` is in order of callsign.
pub data Closing { contest: Contest, unfinished: List<Callsign> }

export mutation close(_: Staff, edit db: State, edit tx: Tx, seen: Seen<Closing>) {
  contest = access.open_contest(db, seen.value.contest.id)
  if tx.now < contest.details.starts {
    fail calls.invalid("The contest hasn't started yet, so its logs can't be closed.")
  }

  still_logging = db.stations_in(contest.id).values().filter(station => station.status is :logging)
  seen.check_unchanged(Closing { contest, unfinished: still_logging.map(it => it.call).sorted() })

  db.contests.put(contest.id, SavedContest { details: contest.details, closed_at: tx.now })
  save_results(edit db, contest)
}

fn save_results(edit db: State, contest: Contest) {
  checked = findings.check_logs(access.closed_logs(db, contest.id), contest.details.tolerance * 1m)
  db.standings.insert(
    contest.id,
    standings.rank(checked.map((call, log) => (copy call, standings.tally(log)))),
  )
  for call, log in checked { db.checked_logs.insert((contest.id, call), log) }
}
