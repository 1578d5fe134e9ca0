import calls { Edit, ExportCall }
import tasks
import server/scenarios { TestClient, kill, move_clock, start }
import ../share/contest { Details }
import ../share/entry { TypedEntry }
import ../share/previews { Mode }
import ../share/samples {
  cabrillo_of, entry_of, good_file, good_log, many_entries, morning, today_at,
}
import ./account { joined }
import ./main { play }
import ./stations
import ./testing/club {
  ann_entered, closing_of, entered, log_of, logging, manager, scores, taking_out, uploading,
}

with scenarios

// A change that no preview need have made.
fn changing(operator: TestClient, change: Change) -> ExportCall<()> {
  Server.log_uploads.confirm(1, Seen.of(operator.send(Server.log_uploads.own_log(1))), change)
}

test "uploaded entries score as typed ones do, and a finished log stays finished" {
  play(() => {
    ann = ann_entered(at: "10:30")
    entered("bo", 1, "K2BO").send(logging(1, "08:31", "W1AW", 4, 1))
    entered("cy", 1, "N3CY").send(logging(1, "08:41", "W1AW", 17, 3))
    ann.send(Server.stations.set_finished(1, each(false, true)))
    roster = manager().send(Server.stations.roster(1))
    for _ in 0..2 {
      ann.send(uploading(ann, 1, good_file(), :add))
      expect log_of(ann, 1) == good_log
    }

    expect manager().send(Server.stations.roster(1)) == roster
    manager().send(closing_of(1))
    expect scores(1) == ["W1AW 2", "K2BO 1", "N3CY 0"]
  })
}

test "within a minute, uploaded entries follow those already there, in the file's order" {
  play(() => {
    ann = ann_entered(at: "10:30")

    // The page may put a first press a little ahead of the server's clock.
    typed = TypedEntry { call: "N3CY", sent: 9, heard: 9, time: "0830" }
    ann.send(Server.logs.add(1, typed, today_at(each("08:30", "10:31"))))
    before = ann.send(Server.logs.mine(1))
    file = cabrillo_of(["0830 W1AW 3 K4DI 1", "0830 W1AW 9 N3CY 9", "0830 W1AW 1 K2BO 4"])
    ann.send(uploading(ann, 1, file, each(Mode.add, Mode.replace)))
    ann.send(logging(1, "0830", "K9ZZ", 5, 5))
    expect log_of(ann, 1).reversed()
      == ["08:30 N3CY 9 9", "08:30 K4DI 3 1", "08:30 K2BO 1 4", "08:30 K9ZZ 5 5"]
    expect ann.send(Server.logs.mine(1)).last() == before[0]
  })
}

test "a correction or a deletion of an entry that an upload has removed changes nothing" {
  play(() => {
    ann = ann_entered(at: "10:30")
    ann.send(uploading(ann, 1, cabrillo_of(["0841 W1AW 2 N3CY 71"]), :add))
    removed = copy ann.send(Server.logs.mine(1))[0]
    ann.send(uploading(ann, 1, good_file(), :replace))
    typed = removed.entry.typed()
    correction = Edit.of(typed, TypedEntry { ..typed, heard: 7 })
    expect ann.send(Server.logs.correct(1, removed.number, correction)) fails e
      and e.kind is :not_found
    ann.send(Server.logs.delete(1, Seen.of(removed)))
    expect log_of(ann, 1) == good_log
  })
}

type Meanwhile = logged | corrected | deleted | renamed | withdrew | taken_out | closed

test "confirming saves nothing if the log, the station or the contest has changed" {
  play(() => {
    ann = ann_entered(at: "10:30")
    ann.send(logging(1, "0900", "K4DI", 3, 1))
    logged = copy ann.send(Server.logs.mine(1))[0]
    confirming = uploading(ann, 1, good_file(), each(Mode.add, Mode.replace))
    meanwhile = each(Meanwhile.all)
    match meanwhile {
      :logged => ann.send(logging(1, "0930", "K4DI", 5, 2))
      :corrected => {
        typed = logged.entry.typed()
        correction = Edit.of(typed, TypedEntry { ..typed, heard: 7 })
        _ = ann.send(Server.logs.correct(1, logged.number, correction))
      }
      :deleted => ann.send(Server.logs.delete(1, Seen.of(logged)))
      :renamed => _ = ann.send(Server.stations.correct_call(1, Edit.of("W1AW", "W1AW/P")))
      :withdrew => ann.send(Server.stations.withdraw(1))
      :taken_out => manager().send(taking_out(1, "W1AW", "ann"))
      :closed => manager().send(closing_of(1))
    }

    before = log_of(ann, 1)
    expect ann.send(confirming) fails e and match meanwhile {
      :withdrew | :taken_out | :closed => e.kind is :forbidden
      else => e.code == "changed_elsewhere"
    }

    expect log_of(ann, 1) == before
  })
}

test "a contact that the preview left out stays out, though its time has come since" {
  play(() => {
    ann = ann_entered()
    confirming = uploading(ann, 1, good_file(), :add)
    move_clock(90m)
    ann.send(confirming)
    expect log_of(ann, 1) == good_log[1..]
  })
}

test "uploading takes a station, and a contest that has started" {
  play(() => {
    ann = ann_entered(Details { ..morning, starts: today_at("09:03") })
    confirming = changing(ann, Change { added: [entry_of("09:03 K2BO 1 1")], removed: [] })
    not_started = "The contest hasn't started yet. It runs 09:03–10:00 UTC."
    expect ann.send(Server.log_uploads.snapshot(1)) fails e and e.message == not_started
    expect ann.send(confirming) fails e and e.message == not_started

    move_clock(3m)
    expect joined("bo").send(confirming) fails e and e.kind is :forbidden
    ann.send(confirming)
    expect log_of(ann, 1) == ["09:03 K2BO 1 1"]
  })
}

test "whatever a caller sends, the server takes only what the form would" {
  play(() => {
    ann = ann_entered()
    ann.send(logging(1, "0830", "K2BO", 1, 4))
    number = ann.send(Server.logs.mine(1))[0].number
    good = entry_of("08:40 N3CY 2 2")
    for change in [
      Change { added: [good, entry_of("07:59 N3CY 2 2")], removed: [] },
      Change { added: [good, entry_of("09:06 N3CY 2 2")], removed: [] },
      Change { added: [good, entry_of("08:40 W1AW 2 2")], removed: [number] },
      Change { added: List.filled(20, entry_of("08:40 K2BO 2 2")), removed: [number + 1] },
      Change { added: List.filled(21, good), removed: [number, number] },
      Change { added: [], removed: [number] },
    ] {
      expect ann.send(changing(ann, change)) fails e and e.kind is :invalid
    }

    expect log_of(ann, 1) == ["08:30 K2BO 1 4"]
  })
}

test "a nearly full log refuses an addition whole, and can still be replaced" {
  set_time_limit(2m)
  play(() => {
    ann = ann_entered(at: "10:30")
    ann.send(changing(ann, Change { added: many_entries(998), removed: [] }))
    expect ann.send(uploading(ann, 1, good_file(), :add)) fails e
      and e.message == "Your log would have 1,001 entries, and the limit is 1,000."
    expect log_of(ann, 1).size == 998
    ann.send(uploading(ann, 1, good_file(), :replace))
    expect log_of(ann, 1) == good_log
  })
}

test "two devices that confirm at once, while a third logs, save one upload at most" {
  set_time_limit(2m)
  play(() => {
    ann = ann_entered(at: "10:30")
    sent = [
      uploading(ann, 1, good_file(), :add),
      uploading(ann, 1, good_file(), :replace),
      logging(1, "0800", "K4DI", 5, 2),
    ]

    simulate(only: [], () => {
      are_saved = tasks.map_index(3, i => ann.post_call(sent[i]).status() == 200)
      expect are_saved[2] and not (are_saved[0] and are_saved[1])
      uploaded = if are_saved[0] or are_saved[1] { copy good_log } else { [] }
      expect log_of(ann, 1) == uploaded + [Text("08:00 K4DI 5 2")]
    })
  })
}

test "an upload is saved whole or not at all, even if the server crashes or its disk fails" {
  set_time_limit(2m)
  play(() => {
    ann = ann_entered(at: "10:30")
    ann.send(logging(1, "0900", "K4DI", 3, 1))
    confirming = uploading(ann, 1, good_file(), :replace)
    reply = simulate(() => ann.post_call(confirming))
    kill()
    start([])
    log = log_of(ann, 1)
    expect log == good_log or (reply.end is not :status(200) and log == ["09:00 K4DI 3 1"])
  })
}
