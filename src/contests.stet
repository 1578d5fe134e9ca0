// The club's contests, as every operator sees them.
import server/backend { User }
import ../share/contest { Contest }
import ./access
import ./state { State }

pub data ListedContest { contest: Contest }

// The contest that starts last comes first.
export query list(_user: User, db: State) -> List<ListedContest> {
  listed = db.contests.all().map(row => ListedContest { contest: row.value().shown(row.key()) })
  listed.sorted_by(it => it.contest.details.starts).reversed()
}

export query one(_user: User, db: State, id: Int) -> Contest { access.contest(db, id) }
