// Closing a contest's logs. They're checked in the same change, and the results are saved, so no
// entry can slip in between, and a later version of the check can't rewrite an old contest.
import calls { Seen }
import server/backend { Staff, Tx }
import server/store
import ../share/callsign { Callsign }
import ../share/checked_log { CheckedEntry }
import ../share/contest { Contest }
import ./access
import ./check/findings
import ./check/standings
import ./check/true_reports { CheckedLogs, Logs }
import ./departures
import ./state { SavedContest, State }
import ./stations { Station }

// What a manager's decision to close depends on. Both lists are in the order that they're shown.
pub data Closing { contest: Contest, unfinished: List<Callsign>, left: List<Station> = [] }

export mutation close(_: Staff, edit db: State, edit tx: Tx, seen: Seen<Closing>) {
  contest = access.open_contest(db, seen.value.contest.id)
  if tx.now < contest.details.starts {
    fail calls.invalid("The contest hasn't started yet, so its logs can't be closed.")
  }

  still_logging = db.stations_in(contest.id).values().filter(station => station.status is :logging)
  seen.check_unchanged(Closing {
    contest,
    unfinished: still_logging.map(it => it.call).sorted(),
    left: departures.in_order(db, contest.id, tx.user_id).map(it => it.station),
  })

  db.contests.put(contest.id, SavedContest { details: contest.details, closed_at: tx.now })
  save_results(edit db, contest)
}

fn save_results(edit db: State, contest: Contest) {
  proved require db.contests.row(contest.id)?.details == contest.details
  claim has_true_results(db, contest.id)

  logs = access.closed_logs(db, contest.id)
  checked = findings.check_logs(logs, contest.details.tolerance * 1m)
  db.standings.insert(contest.id, standings.of_logs(checked))
  save_logs(edit db.checked_logs, contest.id, checked)
}

// This gets just its own table, so that privacy.stet needn't look inside the loop.
fn save_logs(
  edit saved: store.Table<(Int, Text), List<CheckedEntry>>,
  contest_id: Int,
  checked: CheckedLogs,
) {
  for call, log in checked { saved.insert((contest_id, call), log) }
}

// A contest's saved results are the check of its saved logs, with its own tolerance.
pub spec fn has_true_results(db: State, contest_id: Int) -> Bool {
  db.contests.row(contest_id) is some(contest) and any logs: Logs {
    any checked: CheckedLogs {
      access.are_saved_logs(logs, db, contest_id)
        and true_reports.is_check_of(checked, logs, contest.details.tolerance * 1m)
        and db.standings.row(contest_id) is some(ranked)
        and standings.is_ranking(ranked, checked)
        and every call, log in checked { db.checked_logs.row((contest_id, call)) == log }
    }
  }
}
