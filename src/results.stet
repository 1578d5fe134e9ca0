// What every operator may read once a contest's logs are closed.
import calls
import server/backend { User }
import ../share/callsign
import ../share/checked_log { CheckedEntry, Standing }
import ./access
import ./account
import ./state { State }

pub data Ranked { standing: Standing, operator: Text, is_mine: Bool }
pub data Report { ranked: Ranked, log: List<CheckedEntry> }

// This is empty while the contest is open.
export query standings(user: User, db: State, contest_id: Int) -> List<Ranked> {
  saved = db.standings.get(contest_id) else return []
  saved.map(standing => ranked(db, user, contest_id, standing))
}

export query report(user: User, db: State, contest_id: Int, call: Text) -> Report {
  _ = access.closed_contest(db, contest_id)
  all = db.standings.get(contest_id) else panic("closing saves the standings")
  standing = all.first_where(it => it.call == callsign.tidy(call))
    else fail calls.not_found("No station with that callsign took part.")
  log = db.checked_logs.get((contest_id, standing.call)) else panic("closing saves every log")
  Report { ranked: ranked(db, user, contest_id, standing), log }
}

fn ranked(db: State, user: User, contest_id: Int, standing: Standing) -> Ranked {
  operator_id =
    db.operator_of(contest_id, standing.call) else panic("a closed contest keeps its stations")
  Ranked { standing, operator: account.name_of(db, operator_id), is_mine: operator_id == user.id }
}
