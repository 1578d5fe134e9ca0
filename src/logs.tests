import tasks
import server/scenarios { TestClient, kill, start, wait }
import ../share/callsign { TypedCall }
import ../share/entry { Serial, TypedTime }
import ./account { joined }
import ./contests { sprint, today_at }
import ./main { play }
import ./manage { announced, manager }
import ./stations { entered }

with scenarios

// The call that logs a contact.
pub fn logging(
  contest_id: Int,
  time: TypedTime,
  call: TypedCall,
  sent: Serial,
  heard: Serial,
) -> calls.ExportCall<()> {
  Server.logs.add(contest_id, TypedEntry { call, sent, heard, time })
}

// This is on the air when a scene starts.
pub const morning: Details = Details {
  title: "Morning Sprint",
  starts: today_at("08:00"),
  ends: today_at("10:00"),
}

fn log_of(operator: TestClient, contest_id: Int) -> List<Text> {
  operator.send(Server.logs.mine(contest_id)).map(logged => {
    Entry { at, worked, sent, heard } = logged.entry
    "{utc.clock(at)} {worked} {sent} {heard}"
  })
}

test "a log is listed by time, newest first, and a blank time is the server's" {
  play(() => {
    id = announced(morning)
    ann = entered("ann", id, "W1AW")
    ann.send(logging(id, "0830", "k2bo", 1, 4))
    ann.send(logging(id, "", "N3CY", 3, 9))
    ann.send(logging(id, "8:15", "K4DI", 2, 7))
    expect log_of(ann, id) == ["09:00 N3CY 3 9", "08:30 K2BO 1 4", "08:15 K4DI 2 7"]
    expect log_of(manager(), id) == [] and log_of(ann, announced()) == []
  })
}

test "in a contest that runs past midnight, each time gets the right day" {
  overnight = Details {
    ..sprint,
    starts: today_at("23:00"),
    ends: Minute.of(today_at("01:00") + 24h) else never,
  }

  expect contact_time(overnight, "23:59", overnight.ends) == today_at("23:59")
  expect contact_time(overnight, "00:01", overnight.ends) == today_at("23:59") + 2m
  expect contact_time(overnight, each("22:59", "01:01"), overnight.ends + 48h) fails _
}

test "an entry's time is within the contest, and no more than five minutes ahead" {
  now = today_at("09:00")
  expect contact_time(morning, "08:00", now) == morning.starts
  expect contact_time(morning, "09:05", now) == now + 5m
  expect contact_time(morning, "", morning.ends + 59s) == morning.ends
  expect contact_time(morning, "09:06", now) fails e
    and e.message == "That time hasn't come yet. It's 09:00 UTC now."
  expect contact_time(morning, each("07:59", "10:01", ""), morning.ends + 1m) fails e
    and e.message == "Enter a time within the contest, 08:00–10:00 UTC."
}

test "logging takes a station, a contest that has started, and someone else's callsign" {
  play(() => {
    id = announced(Details { ..morning, starts: today_at("09:03") })
    ann = entered("ann", id, "W1AW")
    expect ann.send(logging(id, "09:03", "K2BO", 1, 1)) fails e
      and e.message == "The contest hasn't started yet. It runs 09:03–10:00 UTC."

    wait(3m)
    expect joined("bo").send(logging(id, "", "W1AW", 1, 1)) fails e and e.kind is :forbidden
    expect ann.send(logging(id, "", "w1aw", 1, 1)) fails e
      and e.message == "That's your own callsign."
    expect ann.send(logging(9, "", "K2BO", 1, 1)) fails e and e.kind is :not_found
    expect log_of(ann, id) == []
  })
}

test "a withdrawn station can't log, and has its log back when it enters again" {
  play(() => {
    id = announced()
    ann = entered("ann", id, "W1AW")
    ann.send(logging(id, "07:10", "K2BO", 1, 1))
    ann.send(Server.stations.withdraw(id))
    expect ann.send(logging(id, "07:20", "N3CY", 2, 1)) fails e and e.kind is :forbidden
    ann.send(Server.stations.enter(id, "W1AW"))
    expect log_of(ann, id) == ["07:10 K2BO 1 1"]
  })
}

test "only its operator corrects or deletes an entry, and not from a screen that's out of date" {
  play(() => {
    id = announced()
    ann = entered("ann", id, "W1AW")
    ann.send(logging(id, "07:10", "K2BO", 1, 1))
    seen = copy ann.send(Server.logs.mine(id))[0]
    typed = seen.entry.typed()
    correction =
      Server.logs.correct(id, seen.number, Edit.of(typed, TypedEntry { ..typed, heard: 7 }))
    for other in [entered("bo", id, "K2BO"), manager()] {
      expect other.send(correction) fails e and e.kind is :not_found
      other.send(Server.logs.delete(id, Seen.of(seen)))
    }

    expect log_of(ann, id) == ["07:10 K2BO 1 1"]
    _ = ann.send(correction)
    expect ann.send(Server.logs.delete(id, Seen.of(seen))) fails e and e.code == "changed_elsewhere"
    expect log_of(ann, id) == ["07:10 K2BO 1 7"]
  })
}

test "contacts that are logged from several devices at once are all kept" {
  play(() => {
    simulate(only: [], () => {
      id = announced()
      ann = entered("ann", id, "W1AW")
      worked: List<TypedCall> = ["K2BO", "N3CY", "K4DI"]
      _ = tasks.map_index(3, i => ann.post_call(logging(id, "07:10", worked[i], 1, 1)))
      expect log_of(ann, id).sorted() == ["07:10 K2BO 1 1", "07:10 K4DI 1 1", "07:10 N3CY 1 1"]
    })
  })
}

test "a contact is logged once, even if the server crashes or its disk fails" {
  play(() => {
    id = announced()
    ann = entered("ann", id, "W1AW")
    same_call = ann.with_header("idempotency-key", "first-contact")
    _ = simulate(() => same_call.post_call(logging(id, "07:10", "K2BO", 1, 1)))
    kill()
    start([])
    same_call.send(logging(id, "07:10", "K2BO", 1, 1))
    expect log_of(ann, id) == ["07:10 K2BO 1 1"]
  })
}
