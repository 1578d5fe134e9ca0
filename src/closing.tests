import calls { Edit }
import tasks
import server/scenarios { TestClient, anonymous, kill, start }
import ../share/contest { Details }
import ../share/entry { TypedEntry }
import ../share/samples { sprint, today_at }
import ./account { joined }
import ./contests
import ./logs
import ./main { play }
import ./manage
import ./results
import ./testing/club { announced, closing_of, entered, logging, manager, scores, taking_out }

with scenarios

// Ann and Bo have each logged one contact with the other.
fn one_contact() -> (Int, TestClient, TestClient) {
  id = announced()
  (ann, bo) = (entered("ann", id, "W1AW"), entered("bo", id, "K2BO"))
  ann.send(logging(id, "07:10", "K2BO", 1, 5))
  bo.send(logging(id, "07:13", "W1AW", 5, 1))
  (id, ann, bo)
}

test "a log can be read by other operators only once a manager has closed it" {
  play(() => {
    (id, ann, bo) = one_contact()
    anns_report = Server.results.report(id, "w1aw")
    for reader in [copy bo, manager()] {
      expect reader.send(anns_report) fails e
        and e.message == "The logs are private until a manager closes them."
    }

    expect ann.send(closing_of(id)) fails e and e.kind is :forbidden
    expect scores(id) == []
    manager().send(closing_of(id))
    expect bo.send(anns_report).log.map(it => it.entry.heard) == [5]
    expect scores(id) == ["K2BO 1", "W1AW 1"]
    expect anonymous().send(anns_report) fails e and e.kind is :signed_out
  })
}

test "nothing in a closed contest can be changed, even after a restart" {
  play(() => {
    (id, ann, _) = one_contact()
    (meg, second_close) = (manager(), closing_of(id))
    logged = copy ann.send(Server.logs.mine(id))[0]
    meg.send(closing_of(id))
    kill()
    start([])

    typed = logged.entry.typed()
    for refusal in [
      ann.post_call(logging(id, "07:20", "N3CY", 2, 2)),
      ann.post_call(Server.logs.correct(id, logged.number, Edit.of(typed, TypedEntry {
        ..typed,
        heard: 6,
      }))),
      ann.post_call(Server.logs.delete(id, Seen.of(logged))),
      ann.post_call(Server.stations.set_finished(id, true)),
      ann.post_call(Server.stations.correct_call(id, Edit.of("W1AW", "W1AX"))),
      ann.post_call(Server.stations.withdraw(id)),
      joined("cy").post_call(Server.stations.enter(id, "N3CY")),
      meg.post_call(Server.manage.update(id, Edit.of(sprint, Details { ..sprint, tolerance: 1 }))),
      meg.post_call(taking_out(id, "W1AW", "ann")),
      meg.post_call(Server.manage.delete(Seen.of(meg.send(Server.contests.one(id))))),
      meg.post_call(second_close),
    ] {
      expect refusal.status() == 403 and refusal.contains("The logs have been closed")
    }

    expect scores(id) == ["K2BO 1", "W1AW 1"]
  })
}

test "the check uses the contest's own tolerance and its own logs" {
  play(() => {
    (id, ann, bo) = one_contact()
    other_id = announced()
    ann.send(Server.stations.enter(other_id, "W1AW"))
    bo.send(Server.stations.enter(other_id, "K2BO"))
    _ = manager()
      .send(Server.manage.update(id, Edit.of(sprint, Details { ..sprint, tolerance: 2 })))
    for contest_id in [other_id, id] {
      manager().send(closing_of(contest_id))
      expect scores(contest_id) == ["K2BO 0", "W1AW 0"]
    }
  })
}

test "a withdrawn station's log isn't checked, and stays private" {
  play(() => {
    (id, ann, bo) = one_contact()
    bo.send(Server.stations.withdraw(id))
    manager().send(closing_of(id))
    expect scores(id) == ["W1AW 0"]
    expect ann.send(Server.results.report(id, "W1AW")).log[0].finding is :no_log
    expect ann.send(Server.results.report(id, "K2BO")) fails e and e.kind is :not_found
  })
}

test "logs aren't closed before the start, or over someone who has gone back to theirs" {
  play(() => {
    tonight = announced(Details { ..sprint, starts: today_at("19:00"), ends: today_at("21:00") })
    expect manager().send(closing_of(tonight)) fails e and e.message.contains("hasn't started yet")

    (id, ann, _) = one_contact()
    ann.send(Server.stations.set_finished(id, true))
    as_it_was = closing_of(id)
    ann.send(Server.stations.set_finished(id, false))
    expect manager().send(as_it_was) fails e and e.code == "changed_elsewhere"
  })
}

test "an entry that races the closing is either checked or refused" {
  play(() => {
    simulate(only: [], () => {
      id = announced()
      (ann, bo, meg) = (entered("ann", id, "W1AW"), entered("bo", id, "K2BO"), manager())
      ann.send(logging(id, "07:10", "K2BO", 1, 5))
      racers = [bo.new_call(logging(id, "07:10", "W1AW", 5, 1)), meg.new_call(closing_of(id))]
      replies = tasks.map_index(2, i => racers[i].send())
      points = if replies[0].status() == 200 { 1 } else { 0 }
      expect replies[1].status() == 200 and scores(id) == ["K2BO {points}", "W1AW {points}"]
      expect bo.send(Server.logs.mine(id)).size == points
    })
  })
}

test "a crash while closing leaves the contest open, or closed with its results" {
  play(() => {
    (id, ann, _) = one_contact()
    close = manager().new_call(closing_of(id))
    _ = simulate(() => close.send())
    is_closed = ann.send(Server.contests.one(id)).closed_at is not none
    expect scores(id) == if is_closed { ["K2BO 1", "W1AW 1"] } else { [] }
  })
}
