// The club's contests, as every operator sees them.
import server/backend { User }
import ../share/contest { Contest }
import ./access
import ./state { State }

pub data ListedContest { contest: Contest, station_count: Int, my_call: Text? }

// The contest that starts last comes first.
export query list(user: User, db: State) -> List<ListedContest> {
  listed = db.contests.all().map(row => {
    stations = db.stations_in(row.key())
    ListedContest {
      contest: row.value().shown(row.key()),
      station_count: stations.size,
      my_call: stations.get(user.id).map(station => Text(station.call)),
    }
  })

  listed.sorted_by(it => it.contest.details.starts).reversed()
}

export query one(_user: User, db: State, id: Int) -> Contest { access.contest(db, id) }
