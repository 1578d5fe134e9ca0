// The club's contests, as every operator sees them.
import server/backend { User }
import ../share/contest { Contest }
import ./access
import ./state { State }

// `winners` and `my_place` are known once the logs are closed. Nobody wins with no points.
pub data ListedContest {
  contest: Contest,
  station_count: Int,
  my_call: Text?,
  winners: List<Text>,
  my_place: Int?,
}

// The contest that starts last comes first.
export query list(user: User, db: State) -> List<ListedContest> {
  all = db.contests.all().map(row => listed(db, user, row.value().shown(row.key())))
  all.sorted_by(it => it.contest.details.starts).reversed()
}

fn listed(db: State, user: User, contest: Contest) -> ListedContest {
  stations = db.stations_in(contest.id)
  standings = db.standings.get(contest.id) else []
  my_call = stations.get(user.id).map(station => Text(station.call))
  ListedContest {
    contest,
    station_count: stations.size,
    my_call,
    winners: standings.filter(it => it.place == 1 and it.tally.scored > 0).map(it => Text(it.call)),
    my_place: standings.first_where(it => Text(it.call) == my_call)?.place,
  }
}

export query one(_user: User, db: State, id: Int) -> Contest { access.contest(db, id) }
