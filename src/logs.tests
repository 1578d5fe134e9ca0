import tasks
import test_tabs { css, role }
import server/scenarios { kill, start, wait }
import ../share/callsign { TypedCall }
import ../share/samples { morning, sprint, today_at }
import ./account { joined }
import ./main { play }
import ./stations
import ./testing/club { announced, entered, log_of, logging, manager }
import ./testing/desk { anns_desk, bo_and_cy, field, log_by_form, rows_shown }

with scenarios

test "a log is listed by time, newest first, and a blank time is the server's" {
  play(() => {
    id = announced(morning)
    ann = entered("ann", id, "W1AW")
    ann.send(logging(id, "0830", "k2bo", 1, 4))
    ann.send(logging(id, "", "N3CY", 3, 9))
    ann.send(logging(id, "8:15", "K4DI", 2, 7))
    expect log_of(ann, id) == ["09:00 N3CY 3 9", "08:30 K2BO 1 4", "08:15 K4DI 2 7"]
    expect log_of(manager(), id) == [] and log_of(ann, announced()) == []
  })
}

test "in a contest that runs past midnight, each time gets the right day" {
  overnight = Details {
    ..sprint,
    starts: today_at("23:00"),
    ends: Minute.of(today_at("01:00") + 24h) else never,
  }

  expect contact_time(overnight, "23:59", overnight.ends) == today_at("23:59")
  expect contact_time(overnight, "00:01", overnight.ends) == today_at("23:59") + 2m
  expect contact_time(overnight, each("22:59", "01:01"), overnight.ends + 48h) fails _
}

test "an entry's time is within the contest, and no more than five minutes ahead" {
  now = today_at("09:00")
  expect contact_time(morning, "08:00", now) == morning.starts
  expect contact_time(morning, "09:05", now) == now + 5m
  expect contact_time(morning, "", morning.ends + 59s) == morning.ends
  expect contact_time(morning, "09:06", now) fails e
    and e.message == "That time hasn't come yet. It's 09:00 UTC now."
  expect contact_time(morning, each("07:59", "10:01", ""), morning.ends + 1m) fails e
    and e.message == "Enter a time within the contest, 08:00–10:00 UTC."
}

test "logging takes a station, a contest that has started, and someone else's callsign" {
  play(() => {
    id = announced(Details { ..morning, starts: today_at("09:03") })
    ann = entered("ann", id, "W1AW")
    expect ann.send(logging(id, "09:03", "K2BO", 1, 1)) fails e
      and e.message == "The contest hasn't started yet. It runs 09:03–10:00 UTC."

    wait(3m)
    expect joined("bo").send(logging(id, "", "W1AW", 1, 1)) fails e and e.kind is :forbidden
    expect ann.send(logging(id, "", "w1aw", 1, 1)) fails e
      and e.message == "That's your own callsign."
    expect ann.send(logging(9, "", "K2BO", 1, 1)) fails e and e.kind is :not_found
    expect log_of(ann, id) == []
  })
}

test "one callsign can be logged 20 times, and no correction gets around that" {
  play(() => {
    id = announced()
    ann = entered("ann", id, "W1AW")
    for _ in 0..20 { ann.send(logging(id, "07:10", "K2BO", 1, 1)) }
    expect ann.send(logging(id, "07:10", "K2BO", 1, 1)) fails e
      and e.message == "You've logged K2BO 20 times, which is the limit."

    ann.send(logging(id, "07:10", "N3CY", 1, 1))
    numbers = ann.send(Server.logs.mine(id)).map(it => it.number)  // The newest is first.
    with_bo = TypedEntry { call: "K2BO", sent: 1, heard: 1, time: "07:10" }
    expect ann.send(
      Server.logs.correct(id, numbers[0], Edit.of(TypedEntry { ..with_bo, call: "N3CY" }, with_bo))
    ) fails e and e.message.contains("20 times")
    _ = ann.send(Server.logs.correct(id, numbers[1], Edit.of(with_bo, TypedEntry {
      ..with_bo,
      heard: 2,
    })))
  })
}

test "a withdrawn station can't log or delete, and has its log back when it enters again" {
  play(() => {
    id = announced()
    ann = entered("ann", id, "W1AW")
    ann.send(logging(id, "07:10", "K2BO", 1, 1))
    seen = Seen.of(ann.send(Server.logs.mine(id))[0])
    ann.send(Server.stations.withdraw(id))
    expect ann.send(Server.logs.delete(id, seen)) fails e and e.kind is :forbidden
    expect ann.send(logging(id, "07:20", "N3CY", 2, 1)) fails e and e.kind is :forbidden
    ann.send(Server.stations.enter(id, "W1AW"))
    expect log_of(ann, id) == ["07:10 K2BO 1 1"]
  })
}

test "only its operator corrects or deletes an entry, and not from a screen that's out of date" {
  play(() => {
    id = announced()
    ann = entered("ann", id, "W1AW")
    ann.send(logging(id, "07:10", "K2BO", 1, 1))
    seen = copy ann.send(Server.logs.mine(id))[0]
    typed = seen.entry.typed()
    correction =
      Server.logs.correct(id, seen.number, Edit.of(typed, TypedEntry { ..typed, heard: 7 }))
    manager().send(Server.stations.enter(id, "K1MEG"))
    for other in [entered("bo", id, "K2BO"), manager()] {
      expect other.send(correction) fails e and e.kind is :not_found
      other.send(Server.logs.delete(id, Seen.of(seen)))
    }

    expect log_of(ann, id) == ["07:10 K2BO 1 1"]
    _ = ann.send(correction)
    expect ann.send(Server.logs.delete(id, Seen.of(seen))) fails e and e.code == "changed_elsewhere"
    expect log_of(ann, id) == ["07:10 K2BO 1 7"]
  })
}

type LogStep = add | delete_newest | delete_oldest | restart
type LogSteps = List<LogStep> where it.size <= 12

// A screen knows an entry by its number, for as long as that screen stays open. These entries all
// have the same time, so the log's order is the order that they were made in.
test "a number only ever means one entry, and later entries have higher ones" (steps: LogSteps) {
  play(() => {
    id = announced()
    ann = entered("ann", id, "W1AW")
    var highest = 0
    for step in steps {
      log = ann.send(Server.logs.mine(id))
      match step {
        :add => {
          ann.send(logging(id, "07:10", "K2BO", 1, 1))
          added = ann.send(Server.logs.mine(id)).filter(it => not log.has(it))
          expect added.size == 1 and added[0].number > highest
          highest = added[0].number
        }
        :delete_newest | :delete_oldest => {
          logged = (if step is :delete_newest { log.first() } else { log.last() }) else continue
          ann.send(Server.logs.delete(id, Seen.of(logged)))
        }
        :restart => {
          kill()
          start([])
        }
      }
    }
  })
}

test "contacts that are logged from several devices at once are all kept" {
  play(() => {
    simulate(only: [], () => {
      id = announced()
      ann = entered("ann", id, "W1AW")
      worked: List<TypedCall> = ["K2BO", "N3CY", "K4DI"]
      _ = tasks.map_index(3, i => ann.post_call(logging(id, "07:10", worked[i], 1, 1)))
      expect log_of(ann, id).sorted() == ["07:10 K2BO 1 1", "07:10 K4DI 1 1", "07:10 N3CY 1 1"]
    })
  })
}

test "a contact is logged once, even if the server crashes or its disk fails" {
  play(() => {
    id = announced()
    ann = entered("ann", id, "W1AW")
    same_call = ann.with_header("idempotency-key", "first-contact")
    _ = simulate(() => same_call.post_call(logging(id, "07:10", "K2BO", 1, 1)))
    kill()
    start([])
    same_call.send(logging(id, "07:10", "K2BO", 1, 1))
    expect log_of(ann, id) == ["07:10 K2BO 1 1"]
  })
}

// ## Through the page

test "an operator logs from the keyboard, and the next serial number is ready" with test_tabs {
  play(() => {
    (_, tab) = anns_desk(others: bo_and_cy)
    expect tab.is_visible("Your contacts will be listed here.")
      and tab.value(field("Sent")) == "001"
    tab.type(field("Callsign"), "k2bo")
    tab.press_in(field("Callsign"), "space")
    expect tab.is_focused(field("Heard"))
    tab.type(field("Heard"), "017")
    tab.press("enter")
    expect rows_shown(tab, ".log") == ["09:00 K2BO 001 017"]
    expect tab.is_focused(field("Callsign"))
      and tab.value(field("Callsign")) == ""
      and tab.value(field("Sent")) == "002"

    expect tab.is_visible("Logged K2BO.")

    tab.type(field("Callsign"), "w1")
    expect not tab.is_visible(role(:option, "W1AW"))
    tab.type(field("Callsign"), "cy")
    tab.click(role(:option, "N3CY"))
    expect tab.value(field("Callsign")) == "N3CY" and tab.is_focused(field("Heard"))
    tab.type(field("Heard"), "4")
    tab.press("space")
    expect tab.is_focused("Time (UTC)")

    // The contact falls through.
    tab.press("escape")
    expect tab.value(field("Callsign")) == "" and tab.value(field("Heard")) == ""
    expect tab.is_focused(field("Callsign")) and tab.value(field("Sent")) == "002"
  })
}

test "the form suggests one more than the highest number sent, up to 9999" with test_tabs {
  play(() => {
    (ann, tab) = anns_desk()
    ann.send(logging(1, "08:30", "K2BO", 7, 4))
    ann.send(logging(1, "08:40", "N3CY", 2, 4))
    wait(15s)
    expect tab.value(field("Sent")) == "008"
    ann.send(logging(1, "08:45", "K4DI", 9999, 4))
    wait(15s)
    expect tab.value(field("Sent")) == "9999"
  })
}

test "up to six callsigns are suggested for two characters, and none for a whole one"
    with test_tabs {
  play(() => {
    (_, tab) = anns_desk(others: ["K7AA", "K1AA", "K2AA", "K3AA", "K4AA", "K5AA", "K6AA"])
    for (typed, expected) in [("a", ""), ("aa", "K1AA K2AA K3AA K4AA K5AA K6AA"), ("k7aa", "")] {
      tab.type(field("Callsign"), typed)
      expect tab.texts(css("[role=option]")).join(" ") == expected
    }
  })
}

test "an operator is warned of a repeat and of a station that hasn't entered" with test_tabs {
  play(() => {
    (_, tab) = anns_desk(others: bo_and_cy)
    log_by_form(tab, "K2BO", "4", time: "0830")
    tab.type(field("Callsign"), "k2bo")
    expect tab.is_visible("You logged K2BO at 08:30. A station scores only once.")
    log_by_form(tab, "K2BO", "9")
    tab.type(field("Callsign"), "K2BO")
    expect tab.is_visible("You logged K2BO at 08:30. A station scores only once.")
    tab.type(field("Callsign"), "K9ZZ")
    expect tab.is_visible("No other station has entered as K9ZZ. Check the callsign.")
    log_by_form(tab, "K9ZZ", "2", time: "8:45")

    expect rows_shown(tab, ".log")
      == ["09:00 K2BO 002 009 Repeat", "08:45 K9ZZ 003 002 Unknown station", "08:30 K2BO 001 004"]
    expect tab.is_visible("3 entries with 2 stations") and tab.value(field("Sent")) == "004"
    expect tab.texts(css(".roster li:has(.success) .call")) == ["K2BO"]
  })
}

test "a mistake in an entry is explained, and what was typed stays" with test_tabs {
  play(() => {
    (_, tab) = anns_desk(others: bo_and_cy)
    for (call, heard, time, reason) in [
      ("bo", "4", "", "Enter a callsign, such as W1AW."),
      ("W1AW", "4", "", "That's your own callsign."),
      ("K2BO", "0", "", "Enter a number from 1 to 9999."),
      ("K2BO", "4", "9am", "Enter a time in UTC, such as 19:32."),
      ("K2BO", "4", "2100", "Enter a time within the contest, 08:00–10:00 UTC."),
    ] {
      log_by_form(tab, call, heard, time: time)
      expect tab.is_visible(reason) and tab.value(field("Callsign")) == call
    }

    expect tab.is_visible("0 entries with 0 stations")
  })
}

test "an operator corrects one entry and deletes another" with test_tabs {
  play(() => {
    (_, tab) = anns_desk(others: bo_and_cy)
    log_by_form(tab, "K2BO", "4", time: "0830")
    log_by_form(tab, "N3CY", "6", time: "0840")
    tab.click("Correct K2BO at 08:30")
    tab.type("Number heard", "14")
    tab.type("Time in UTC", "0731")
    tab.click("Save")
    expect tab.has_text(css("dialog"), "Enter a time within the contest")
    tab.type("Time in UTC", "0831")
    tab.click("Save")
    tab.click("Delete N3CY at 08:40")
    tab.click("Delete")
    expect rows_shown(tab, ".log") == ["08:31 K2BO 001 014"]
  })
}

test "a correction whose time is blank is refused, and doesn't move the contact" with test_tabs {
  play(() => {
    (_, tab) = anns_desk(others: bo_and_cy)
    log_by_form(tab, "K2BO", "4", time: "0830")
    tab.click("Correct K2BO at 08:30")
    tab.type("Time in UTC", " ")
    tab.click("Save")
    expect rows_shown(tab, ".log") == ["08:30 K2BO 001 004"]
    expect tab.has_text(css("dialog"), "Enter a time in UTC, such as 19:32.")
  })
}

test "a correction to an entry that's been deleted elsewhere doesn't pass to the next one"
    with test_tabs {
  play(() => {
    id = announced(morning)
    ann = entered("ann", id, "W1AW")
    ann.send(logging(id, "08:30", "K2BO", 1, 4))
    tab = ann.open_tab("/contests/{id}")
    tab.click("Correct K2BO at 08:30")
    tab.type("Number heard", "14")

    // She does this on her phone.
    ann.send(Server.logs.delete(id, Seen.of(ann.send(Server.logs.mine(id))[0])))
    wait(each(0s, 15s))
    ann.send(logging(id, "09:00", "N3CY", 1, 4))
    wait(15s)
    expect not tab.is_visible("Save")
    expect rows_shown(tab, ".log") == ["09:00 N3CY 001 004 Unknown station"]
  })
}

test "a contact is logged once, whatever the network does" with test_tabs {
  play(() => {
    (_, tab) = anns_desk(others: bo_and_cy)
    tab.set_network(each(:lost_request(1), :lost_reply(1), :repeat(5s)))
    log_by_form(tab, "K2BO", "4", time: "0830")
    wait(45s)
    expect rows_shown(tab, ".log") == ["08:30 K2BO 001 004"] and tab.value(field("Callsign")) == ""
  })
}
