// Stations that have left a contest.
import test_tabs { css }
import server/scenarios { TestClient }
import ../share/callsign { TypedCall }
import ./logs { logging, morning, rows_shown }
import ./main { play }
import ./manage { announced }
import ./people { invited }
import ./stations { entered }

with scenarios, test_tabs

data Club { ann: TestClient, bo: TestClient, cy: TestClient, mo: TestClient }

// In contest 1, Ann has worked the other three, and Mo, who is a manager, has worked Bo too.
fn ann_is_winning() -> Club {
  id = announced(morning)
  club = Club {
    ann: entered("ann", id, "W1AW"),
    bo: entered("bo", id, "K2BO"),
    cy: entered("cy", id, "N3CY"),
    mo: invited("mo", :manager).0,
  }

  club.mo.send(Server.stations.enter(id, "N0MO"))
  work(club.ann, "W1AW", club.bo, "K2BO")
  work(club.ann, "W1AW", club.cy, "N3CY")
  work(club.ann, "W1AW", club.mo, "N0MO")
  work(club.mo, "N0MO", club.bo, "K2BO")
  club
}

fn work(one: TestClient, ones_call: TypedCall, other: TestClient, others_call: TypedCall) {
  one.send(logging(1, "08:30", others_call, 1, 1))
  other.send(logging(1, "08:30", ones_call, 1, 1))
}

test "a station that a manager takes out is named in the results, and to its partners" {
  play(() => {
    club = ann_is_winning()
    mos = club.mo.open_tab("/contests/1")
    mos.click("Take out W1AW")
    mos.click("Take out")
    mos.click("Close the logs")
    mos.click("Close and score")

    bos = club.bo.open_tab("/contests/1")
    expect rows_shown(bos, ".standings")
      == ["1 K2BO bo 1 1 0 0", "1 N0MO mo 1 1 0 0", "3 N3CY cy 0 1 0 0"]
    expect bos.texts(css(".departures li")) == ["W1AW, ann, taken out by mo"]
    bos.click("See your checked log")
    expect rows_shown(bos, ".report") == [
      "W1AW 08:30 001 001 Missing W1AW left the contest, so there's no log to compare.",
      "N0MO 08:30 001 001 Scored Both logs agree.",
    ]
  })
}
