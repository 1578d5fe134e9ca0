import tasks
import server/scenarios { kill, move_clock, start, wait }
import ../share/callsign { TypedCall }
import ../share/samples { morning, sprint, today_at }
import ./account { joined }
import ./main { play }
import ./stations
import ./testing/club { ann_entered, announced, closing_of, entered, log_of, logging, manager }

with scenarios

test "a log is listed by time, newest first, and a blank time is the server's" {
  play(() => {
    id = announced(morning)
    ann = entered("ann", id, "W1AW")
    ann.send(logging(id, "0830", "k2bo", 1, 4))
    ann.send(logging(id, "", "N3CY", 3, 9))
    ann.send(logging(id, "8:15", "K4DI", 2, 7))
    expect log_of(ann, id) == ["09:00 N3CY 3 9", "08:30 K2BO 1 4", "08:15 K4DI 2 7"]
    expect log_of(manager(), id) == [] and log_of(ann, announced()) == []
  })
}

test "in a contest that runs past midnight, each time gets the right day" {
  overnight = Details {
    ..sprint,
    starts: today_at("23:00"),
    ends: Minute.of(today_at("01:00") + 24h) else never,
  }

  expect contact_time(overnight, "23:59", overnight.ends) == today_at("23:59")
  expect contact_time(overnight, "00:01", overnight.ends) == today_at("23:59") + 2m
  expect contact_time(overnight, each("22:59", "01:01"), overnight.ends + 48h) fails _
}

test "an entry's time is within the contest, and no more than five minutes ahead" {
  now = today_at("09:00")
  expect contact_time(morning, "08:00", now) == morning.starts
  expect contact_time(morning, "09:05", now) == now + 5m
  expect contact_time(morning, "", morning.ends + 59s) == morning.ends
  expect contact_time(morning, "09:06", now) fails e
    and e.message == "That time hasn't come yet. It's 09:00 UTC now."
  expect contact_time(morning, each("07:59", "10:01", ""), morning.ends + 1m) fails e
    and e.message == "Enter a time within the contest, 08:00–10:00 UTC."
}

test "logging takes a station, a contest that has started, and someone else's callsign" {
  play(() => {
    id = announced(Details { ..morning, starts: today_at("09:03") })
    ann = entered("ann", id, "W1AW")
    expect ann.send(logging(id, "09:03", "K2BO", 1, 1)) fails e
      and e.message == "The contest hasn't started yet. It runs 09:03–10:00 UTC."

    wait(3m)
    expect joined("bo").send(logging(id, "", "W1AW", 1, 1)) fails e and e.kind is :forbidden
    expect ann.send(logging(id, "", "w1aw", 1, 1)) fails e
      and e.message == "That's your own callsign."
    expect ann.send(logging(9, "", "K2BO", 1, 1)) fails e and e.kind is :not_found
    expect log_of(ann, id) == []
  })
}

test "one callsign can be logged 20 times, and no correction gets around that" {
  play(() => {
    id = announced()
    ann = entered("ann", id, "W1AW")
    for _ in 0..20 { ann.send(logging(id, "07:10", "K2BO", 1, 1)) }
    expect ann.send(logging(id, "07:10", "K2BO", 1, 1)) fails e
      and e.message == "You've logged K2BO 20 times, which is the limit."

    ann.send(logging(id, "07:10", "N3CY", 1, 1))
    numbers = ann.send(Server.logs.mine(id)).map(it => it.number)  // The newest is first.
    with_bo = TypedEntry { call: "K2BO", sent: 1, heard: 1, time: "07:10" }
    expect ann.send(
      Server.logs.correct(id, numbers[0], Edit.of(TypedEntry { ..with_bo, call: "N3CY" }, with_bo))
    ) fails e and e.message.contains("20 times")
    _ = ann.send(Server.logs.correct(id, numbers[1], Edit.of(with_bo, TypedEntry {
      ..with_bo,
      heard: 2,
    })))
  })
}

test "a withdrawn station can't log or delete, and has its log back when it enters again" {
  play(() => {
    id = announced()
    ann = entered("ann", id, "W1AW")
    ann.send(logging(id, "07:10", "K2BO", 1, 1))
    seen = Seen.of(ann.send(Server.logs.mine(id))[0])
    ann.send(Server.stations.withdraw(id))
    expect ann.send(Server.logs.delete(id, seen)) fails e and e.kind is :forbidden
    expect ann.send(logging(id, "07:20", "N3CY", 2, 1)) fails e and e.kind is :forbidden
    ann.send(Server.stations.enter(id, "W1AW"))
    expect log_of(ann, id) == ["07:10 K2BO 1 1"]
  })
}

test "only its operator corrects or deletes an entry, and not from a screen that's out of date" {
  play(() => {
    id = announced()
    ann = entered("ann", id, "W1AW")
    ann.send(logging(id, "07:10", "K2BO", 1, 1))
    seen = copy ann.send(Server.logs.mine(id))[0]
    typed = seen.entry.typed()
    correction =
      Server.logs.correct(id, seen.number, Edit.of(typed, TypedEntry { ..typed, heard: 7 }))
    manager().send(Server.stations.enter(id, "K1MEG"))
    for other in [entered("bo", id, "K2BO"), manager()] {
      expect other.send(correction) fails e and e.kind is :not_found
      other.send(Server.logs.delete(id, Seen.of(seen)))
    }

    expect log_of(ann, id) == ["07:10 K2BO 1 1"]
    _ = ann.send(correction)
    expect ann.send(Server.logs.delete(id, Seen.of(seen))) fails e and e.code == "changed_elsewhere"
    expect log_of(ann, id) == ["07:10 K2BO 1 7"]
  })
}

type LogStep = add | delete_newest | delete_oldest | restart
type LogSteps = List<LogStep> where it.size <= 12

// A screen knows an entry by its number, for as long as that screen stays open. These entries have
// no first press, and all have the same time, so the log's order is the order that they were made
// in.
test "a number only ever means one entry, and later entries have higher ones" (steps: LogSteps) {
  play(() => {
    id = announced()
    ann = entered("ann", id, "W1AW")
    var highest = 0
    for step in steps {
      log = ann.send(Server.logs.mine(id))
      match step {
        :add => {
          ann.send(logging(id, "07:10", "K2BO", 1, 1))
          added = ann.send(Server.logs.mine(id)).filter(it => not log.has(it))
          expect added.size == 1 and added[0].number > highest
          highest = added[0].number
        }
        :delete_newest | :delete_oldest => {
          logged = (if step is :delete_newest { log.first() } else { log.last() }) else continue
          ann.send(Server.logs.delete(id, Seen.of(logged)))
        }
        :restart => {
          kill()
          start([])
        }
      }
    }
  })
}

test "contacts that are logged from several devices at once are all kept" {
  play(() => {
    simulate(only: [], () => {
      id = announced()
      ann = entered("ann", id, "W1AW")
      worked: List<TypedCall> = ["K2BO", "N3CY", "K4DI"]
      _ = tasks.map_index(3, i => ann.post_call(logging(id, "07:10", worked[i], 1, 1)))
      expect log_of(ann, id).sorted() == ["07:10 K2BO 1 1", "07:10 K4DI 1 1", "07:10 N3CY 1 1"]
    })
  })
}

test "a contact is logged once, even if the server crashes or its disk fails" {
  play(() => {
    id = announced()
    ann = entered("ann", id, "W1AW")
    same_call = ann.with_header("idempotency-key", "first-contact")
    _ = simulate(() => same_call.post_call(logging(id, "07:10", "K2BO", 1, 1)))
    kill()
    start([])
    same_call.send(logging(id, "07:10", "K2BO", 1, 1))
    expect log_of(ann, id) == ["07:10 K2BO 1 1"]
  })
}

// ## A contact's first press

const untimed = TypedEntry { call: "K2BO", sent: 1, heard: 4 }

test "a first press gets around neither the contest's hours nor its closing" {
  play(() => {
    ann = ann_entered()
    for (press, refusal) in [
      (today_at("08:00") - 1s, "Enter a time within the contest, 08:00–10:00 UTC."),
      (today_at("09:06") + 0s, "That time hasn't come yet. It's 09:00 UTC now."),
    ] {
      expect ann.send(Server.logs.add(1, untimed, press)) fails e and e.message == refusal
    }

    move_clock(62m)
    manager().send(closing_of(1))
    move_clock(2m)
    expect ann.send(Server.logs.add(1, untimed, today_at("09:59"))) fails e
      and e.message.starts_with("The logs have been closed")
    expect log_of(ann, 1) == []
  })
}

test "tries that arrive at once make one entry, and another callsign's is never replaced" {
  play(() => {
    simulate(only: [], () => {
      ann = ann_entered()
      press = today_at("08:30")
      _ = tasks.map_index(3, _ => ann.post_call(Server.logs.add(1, untimed, press)))
      ann.send(Server.logs.add(1, TypedEntry { ..untimed, call: "N3CY" }, press))
      expect log_of(ann, 1) == ["08:30 N3CY 1 4", "08:30 K2BO 1 4"]
    })
  })
}

test "a typed time wins over any first press, and the log can still be kept" (press: Moment) {
  play(() => {
    ann = ann_entered()
    ann.send(Server.logs.add(1, TypedEntry { ..untimed, time: "0830" }, press))
    ann.send(logging(1, "0840", "N3CY", 2, 7))
    expect log_of(ann, 1) == ["08:40 N3CY 2 7", "08:30 K2BO 1 4"]
  })
}
