// Stations that have left a contest.
import calls { Edit }
import test_tabs { css }
import server/scenarios { TestClient, becomes_true, kill, start, wait }
import ../share/callsign { Callsign, TypedCall }
import ../share/samples { morning }
import ./account { joined }
import ./contests
import ./main { play }
import ./people { invited }
import ./results
import ./testing/club { announced, closing_of, entered, logging, manager, taking_out }
import ./testing/desk { rows_shown }

with scenarios, test_tabs

data Club { ann: TestClient, bo: TestClient, cy: TestClient, mo: TestClient }

// In contest 1, Ann has worked the other three, and Mo, who is a manager, has worked Bo too.
fn ann_is_winning() -> Club {
  id = announced(morning)
  club = Club {
    ann: entered("ann", id, "W1AW"),
    bo: entered("bo", id, "K2BO"),
    cy: entered("cy", id, "N3CY"),
    mo: invited("mo", :manager).0,
  }

  club.mo.send(Server.stations.enter(id, "N0MO"))
  work(club.ann, "W1AW", club.bo, "K2BO")
  work(club.ann, "W1AW", club.cy, "N3CY")
  work(club.ann, "W1AW", club.mo, "N0MO")
  work(club.mo, "N0MO", club.bo, "K2BO")
  club
}

fn work(one: TestClient, ones_call: TypedCall, other: TestClient, others_call: TypedCall) {
  one.send(logging(1, "08:30", others_call, 1, 1))
  other.send(logging(1, "08:30", ones_call, 1, 1))
}

test "a station that a manager takes out is named in the results, and to its partners" {
  play(() => {
    club = ann_is_winning()
    mos = club.mo.open_tab("/contests/1")
    mos.click("Take out W1AW")
    mos.click("Take out")
    mos.click("Close the logs")
    mos.click("Close and score")

    if each(false, true) {
      mos.close()
      kill()
      start([])
    }

    bos = club.bo.open_tab("/contests/1")
    expect rows_shown(bos, ".standings")
      == ["1 K2BO bo 1 1 0 0", "1 N0MO mo 1 1 0 0", "3 N3CY cy 0 1 0 0"]
    expect bos.texts(css(".departures li")) == ["W1AW, ann, taken out by mo"]
    bos.click("See your checked log")
    expect rows_shown(bos, ".report") == [
      "W1AW 08:30 001 001 Missing W1AW left the contest, so there's no log to compare.",
      "N0MO 08:30 001 001 Scored Both logs agree.",
    ]
    expect bos.texts(css(".report a")) == ["N0MO"]
    expect club.bo.send(Server.results.report(1, "W1AW")) fails e and e.kind is :not_found
  })
}

test "only a station's last leaving counts, and one that came back isn't listed" {
  play(() => {
    Club { ann, bo: _, cy, mo } = ann_is_winning()
    mo.send(taking_out(1, "W1AW", "ann"))
    ann.send(Server.stations.enter(1, "W1AW"))
    cy.send(Server.stations.withdraw(1))
    dee = entered("dee", 1, "K4DI")
    mo.send(taking_out(1, "K4DI", "dee"))
    dee.send(Server.stations.enter(1, "K4DI"))
    dee.send(Server.stations.withdraw(1))
    mo.send(closing_of(1))

    tab = cy.open_tab("/contests/1")
    expect tab.texts(css(".standings .call")) == ["K2BO", "N0MO", "W1AW"]
    expect tab.texts(css(".departures li")) == ["K4DI, dee, withdrew", "N3CY, cy, withdrew"]
  })
}

test "a callsign can be in the standings and, with other operators, among those that left" {
  play(() => {
    (id, mo) = (announced(morning), invited("mo", :manager).0)
    zed = entered("zed", id, "K2BO")
    zed.send(Server.stations.withdraw(id))
    _ = entered("dee", id, "K2BO")
    mo.send(taking_out(1, "K2BO", "dee"))
    work(entered("bo", id, "K2BO"), "K2BO", entered("ann", id, "W1AW"), "W1AW")
    mo.send(closing_of(id))
    _ = zed.send(Server.account.rename(Edit.of("zed", "Zed")))
    _ = mo.send(Server.account.rename(Edit.of("mo", "Mo")))

    tab = mo.open_tab("/contests/1")
    expect rows_shown(tab, ".standings") == ["1 K2BO bo 1 0 0 0", "1 W1AW ann 1 0 0 0"]
    expect tab.texts(css(".departures li")) == ["K2BO, dee, taken out by Mo", "K2BO, Zed, withdrew"]
  })
}

test "nobody knows how a station left, if that was before it was recorded" {
  var db = State {}
  db.stations.insert((1, "ann"), SavedStation { call: "W1AW", status: :withdrawn })
  expect in_order(db, 1, "bo").map(it => it.how) == [:unknown] and in_order(db, 2, "bo") == []
}

test "while the logs are open, only its operator and the managers are told how a station left" {
  play(() => {
    Club { ann, bo, cy: _, mo } = ann_is_winning()
    mo.send(taking_out(1, "W1AW", "ann"))
    expect [ann, mo, bo].map(it => it.send(Server.departures.list(1)).size) == [1, 1, 0]
  })
}

type Person = cy | ann | bo

// There are fewer callsigns than people, so that they're passed around.
table Sign | call: TypedCall {
  w1aw     | "W1AW"
  k2bo     | "K2BO"
}

type Move = enter(Person, Sign) | withdraw(Person) | take_out(Person, by_mo: Bool)
type Moves = List<Move> where it.size <= 12

// `left` is how they last left, unless they're in.
data Entrant { call: Callsign, left: Text? = none }

test "everyone who entered is shown once, as they last were, whoever came and went" (moves: Moves) {
  set_time_limit(2m)
  play(() => {
    (id, admin, mo) = (announced(), manager(), invited("mo", :manager).0)
    people = Person.all.map(person => joined(person.name))
    var entrants = Map<Text, Entrant>()
    opening: List<Move> = [:enter(:cy, :k2bo), :enter(:ann, :w1aw)]
    for move in opening + moves {
      match move {
        :enter(person, sign) => {
          reply = people[Int(person)].post_call(Server.stations.enter(id, sign.call))
          if reply.status() == 200 {
            entrants[person.name] = Entrant { call: callsign.from_typed(sign.call) }
          }
        }
        :withdraw(person) => {
          Entrant { call, left: none } = entrants.get(person.name) else continue
          people[Int(person)].send(Server.stations.withdraw(id))
          entrants[person.name] = Entrant { call, left: "withdrew" }
        }
        :take_out(person, by_mo) => {
          Entrant { call, left: none } = entrants.get(person.name) else continue
          (remover, name) = if by_mo { (copy mo, "mo") } else { (copy admin, "Admin") }
          remover.send(taking_out(1, call, person.name))
          entrants[person.name] = Entrant { call, left: "taken out by {name}" }
        }
      }
    }

    var ranked = List<Text>(), listed = List<Text>()
    for name, entrant in entrants {
      match entrant.left {
        some(how) => listed.push("{entrant.call}, {name}, {how}")
        none => ranked.push("1 {entrant.call} {name} 0 0 0 0")
      }
    }

    admin.send(closing_of(id))
    tab = people[0].open_tab("/contests/{id}")
    expect tab.is_visible("No station took part.") == ranked.is_empty()
    expect rows_shown(tab, ".standings") == ranked.sorted()
    expect tab.texts(css(".departures li")) == listed.sorted()
    expect tab.is_visible("Stations that left") == not listed.is_empty()
  })
}

test "an operator is told who took them out, and isn't once they've entered again and withdrawn" {
  play(() => {
    club = ann_is_winning()
    tab = club.ann.open_tab("/contests/1")
    club.mo.send(taking_out(1, "W1AW", "ann"))
    told: Text =
      "Your station W1AW was taken out by mo. Your log is kept, and comes back if you enter again."
    expect becomes_true(15s, () => tab.texts(css(".enter .alert")) == [told])

    // A manager who hasn't entered has the same form.
    admins = manager().open_tab("/contests/1")
    expect admins.is_visible("Enter the contest") and admins.count(css(".enter .alert")) == 0

    wait(1s)
    tab.click("Enter the contest")
    expect tab.is_visible("3 entries with 3 stations")
    club.ann.send(Server.stations.withdraw(1))
    expect becomes_true(15s, () => tab.is_visible("Enter the contest"))
    expect tab.count(css(".enter .alert")) == 0
  })
}

// Every log is finished, so it's only who has left that changes.
test "the question before closing names who has left, and is refused if that changes" {
  (is_back, then_named) =
    each((false, "N3CY (cy) and W1AW (ann) left the contest"), (true, "on the air. Everyone"))
  play(() => {
    Club { ann, bo, cy, mo } = ann_is_winning()
    for operator in [copy ann, bo, copy cy, copy mo] {
      operator.send(Server.stations.set_finished(1, true))
    }

    mo.send(taking_out(1, "W1AW", "ann"))
    tab = mo.open_tab("/contests/1")
    tab.click("Close the logs")
    expect tab.has_text(
      css("dialog"),
      "on the air. W1AW (ann) left the contest, and won't be ranked.",
    )

    if is_back {
      ann.send(Server.stations.enter(1, "W1AW"))
      ann.send(Server.stations.set_finished(1, true))
    } else {
      cy.send(Server.stations.withdraw(1))
    }

    wait(3s)
    tab.click("Close and score")
    expect mo.send(Server.contests.one(1)).closed_at is none

    wait(1s)
    tab.click("Close the logs")
    expect tab.has_text(css("dialog"), then_named)
    tab.click("Close and score")
    expect tab.is_visible("Standings")
  })
}

test "closing is refused if another operator has left in one's place, under the same callsign" {
  play(() => {
    ann = entered("ann", announced(), "W1AW")
    ann.send(Server.stations.withdraw(1))
    bo = entered("bo", 1, "W1AW")
    as_it_was = closing_of(1)
    bo.send(Server.stations.withdraw(1))
    ann.send(Server.stations.enter(1, "W1AW"))
    expect manager().send(as_it_was) fails e and e.code == "changed_elsewhere"
  })
}
