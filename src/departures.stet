// The stations that entered a contest and have left it. Nothing here looks at their logs.
import extra/text_order
import server/backend { User }
import ./access
import ./account
import ./state { SavedStation, State }
import ./stations { Station }

pub type How = withdrew | taken_out(manager: Text) | unknown
pub data Departure { station: Station, how: How, is_mine: Bool }

export query list(user: User, db: State, contest_id: Int) -> List<Departure> {
  // Once the logs are closed, everyone is sent each station that left, just once.
  claim succeeds
    and if db.is_closed(contest_id) {
      is_permutation(
        result,
        db.stations_that_left(contest_id).map((id, saved) => shown(db, id, saved, user.id)),
      )
    }

  left = in_order(db, contest_id, user.id)
  if access.sees_all_departures(db, user, contest_id) {
    left
  } else {
    left.filter(it => it.is_mine)
  }
}

// By callsign, and then by the operator's name.
pub fn in_order(db: State, contest_id: Int, viewer_id: Str) -> List<Departure> {
  left = db.stations_that_left(contest_id).map((id, saved) => shown(db, id, saved, viewer_id))
  left.sorted_by(it => (Text(it.station.call), text_order.sort_key(it.station.operator)))
}

fn shown(db: State, operator_id: Str, saved: SavedStation, viewer_id: Str) -> Departure {
  how: How = match saved.leaving {
    some(:withdrew) => :withdrew
    some(:taken_out(manager_id)) => :taken_out(account.name_of(db, manager_id))
    none => :unknown
  }

  Departure {
    station: stations.shown(db, operator_id, saved),
    how,
    is_mine: operator_id == viewer_id,
  }
}
