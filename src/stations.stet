// Entering a contest, and who else has.
import calls { Edit }
import server/backend { Tx, User }
import ../share/callsign { Callsign, TypedCall }
import ./access
import ./account
import ./state { Leaving, SavedStation, State }

pub data Station { key call: Callsign, operator: Text }
pub data ListedStation { station: Station, is_finished: Bool, is_mine: Bool }

pub fn shown(db: State, operator_id: Str, saved: SavedStation) -> Station {
  Station { call: saved.call, operator: account.name_of(db, operator_id) }
}

// The stations that are taking part, by callsign.
export query roster(user: User, db: State, contest_id: Int) -> List<ListedStation> {
  listed = db.stations_in(contest_id).map((operator_id, saved) => ListedStation {
    station: shown(db, operator_id, saved),
    is_finished: saved.status is :finished,
    is_mine: operator_id == user.id,
  })

  listed.sorted_by(it => it.station.call[..])
}

// The callsign that this operator used in the newest contest that they've entered.
export query usual_call(user: User, db: State) -> Text {
  for id in db.contests.all().reversed().keys() {
    if db.stations.get((id, user.id)) is some(station) { return station.call }
  }

  ""
}

// This also brings back a station that was withdrawn.
export mutation enter(edit db: State, edit tx: Tx, contest_id: Int, call: TypedCall) {
  _ = access.open_contest(db, contest_id)
  if db.stations_in(contest_id).get(tx.user_id) is some(station) {
    fail calls.invalid("You've already entered, as {station.call}.")
  }

  free = free_callsign(db, tx, contest_id, call)
  db.stations.put((contest_id, tx.user_id), SavedStation { call: free, status: :logging })
}

export mutation correct_call(
  edit db: State,
  edit tx: Tx,
  contest_id: Int,
  call: Edit<TypedCall>,
) -> TypedCall {
  _ = access.open_contest(db, contest_id)
  station = access.own_station(db, tx.user_id, contest_id)
  free = free_callsign(db, tx, contest_id, call.over(callsign.as_typed(station.call)))
  db.stations.put((contest_id, tx.user_id), SavedStation { call: free, status: station.status })
  callsign.as_typed(free)
}

fn free_callsign(db: State, tx: Tx, contest_id: Int, typed: TypedCall) -> Callsign {
  wanted = callsign.from_typed(typed)
  if db.operator_of(contest_id, wanted) is some(holder) and holder != tx.user_id {
    fail calls.invalid(
      "Someone else has entered as {wanted}. Ask a manager if that's wrong.",
      field: "call",
    )
  }

  wanted
}

export mutation set_finished(edit db: State, edit tx: Tx, contest_id: Int, is_finished: Bool) {
  set_status(edit db, tx, contest_id, if is_finished { :finished } else { :logging })
}

export mutation withdraw(edit db: State, edit tx: Tx, contest_id: Int) {
  set_status(edit db, tx, contest_id, :withdrawn, leaving: Leaving.withdrew)
}

fn set_status(
  edit db: State,
  tx: Tx,
  contest_id: Int,
  status: state.StationStatus,
  leaving: Leaving? = none,
) {
  _ = access.open_contest(db, contest_id)
  station = access.own_station(db, tx.user_id, contest_id)
  db.stations.put((contest_id, tx.user_id), SavedStation { call: station.call, status, leaving })
}
