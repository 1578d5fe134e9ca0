// What every operator may read once a contest's logs are closed.
import calls
import server/backend { User }
import ../share/callsign { Callsign }
import ../share/checked_log { CheckedEntry, Standing, Verdict }
import ./access
import ./account
import ./state { State }

pub data Ranked { standing: Standing, operator: Text, is_mine: Bool }
pub data Report { ranked: Ranked, log: List<CheckedEntry> }

// This is empty while the contest is open.
export query standings(user: User, db: State, contest_id: Int) -> List<Ranked> {
  claim succeeds and result.map(it => it.standing) == (db.standings.row(contest_id) else [])

  saved = db.standings.get(contest_id) else return []
  saved.map(standing => ranked(db, user, contest_id, standing))
}

export query report(user: User, db: State, contest_id: Int, call: Text) -> Report {
  // This is the saved standing and checked log of the station that was asked for, once the logs are
  // closed.
  claim if succeeds {
    shown = result.ranked.standing
    db.is_closed(contest_id)
      and shown.call == callsign.tidy(call)
      and db.standings.row(contest_id)?.has(shown) == true
      and db.checked_logs.row((contest_id, shown.call)) == result.log
  }

  _ = access.closed_contest(db, contest_id)
  all = db.standings.get(contest_id) else panic("closing saves the standings")
  standing = all.first_where(it => it.call == callsign.tidy(call))
    else fail calls.not_found("No station with that callsign took part.")
  log = checked_log(db, contest_id, standing.call)
  Report { ranked: ranked(db, user, contest_id, standing), log }
}

// `outcomes` has an item for each row of the grid, which is none if that station wasn't logged.
pub data GridRow { key call: Callsign, outcomes: List<Verdict?> }

// A larger grid couldn't be read.
const max_grid_size = 30

export query grid(_user: User, db: State, contest_id: Int) -> List<GridRow> {
  var leaders = (db.standings.get(contest_id) else []).map(standing => standing.call)
  leaders.truncate(max_grid_size)
  leaders.map(call => {
    log = checked_log(db, contest_id, call)
    GridRow { call, outcomes: leaders.map(other => best_outcome(log, other)) }
  })
}

// A repeat always comes with a contact that was scored or miscopied.
fn best_outcome(log: [CheckedEntry], worked: Str) -> Verdict? {
  found = log.filter(it => it.entry.worked == worked).map(it => it.finding.verdict())
  [Verdict.scored, Verdict.miscopied, Verdict.missing].first_where(verdict => found.has(verdict))
}

fn checked_log(db: State, contest_id: Int, call: Str) -> List<CheckedEntry> {
  db.checked_logs.get((contest_id, call)) else panic("closing saves every log")
}

fn ranked(db: State, user: User, contest_id: Int, standing: Standing) -> Ranked {
  operator_id =
    db.operator_of(contest_id, standing.call) else panic("a closed contest keeps its stations")
  Ranked { standing, operator: account.name_of(db, operator_id), is_mine: operator_id == user.id }
}
