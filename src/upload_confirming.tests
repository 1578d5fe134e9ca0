// Confirming an upload after something has changed, or over a bad network.
import calls { Edit, Seen }
import test_server { NetworkMode, every_time }
import test_tabs { css }
import server/scenarios { wait }
import ../share/samples { good_file, good_log }
import ./logs
import ./main { play }
import ./stations
import ./testing/club { closing_of, log_of, logging, manager, taking_out }
import ./testing/desk { anns_desk, bo_and_cy, rows_shown }
import ./testing/upload_steps { alerts, choose, counts, outdated }

with scenarios, test_tabs

test "if the log has changed, confirming only gives a fresh preview, however long she waited" {
  play(() => {
    (ann, tab) = anns_desk(at: "10:30", others: bo_and_cy)
    choose(tab, good_file())
    tab.click("Replace my log")
    ann.send(logging(1, "0930", "K4DI", 5, 2))
    wait(each(0s, 15s))
    tab.click("Confirm")
    expect log_of(ann, 1) == ["09:30 K4DI 5 2"] and alerts(tab) == [Text(outdated)]
    expect rows_shown(tab, ".removed") == ["09:30 K4DI Unknown station 005 002"]
    tab.click("Confirm")
    expect log_of(ann, 1) == good_log
  })
}

test "if the callsign has changed, the fresh preview goes by the new one" {
  play(() => {
    (ann, tab) = anns_desk(at: "10:30", others: bo_and_cy)
    choose(tab, good_file())
    _ = ann.send(Server.stations.correct_call(1, Edit.of("W1AW", "W1AW/P")))
    tab.click("Confirm")
    expect log_of(ann, 1) == [] and counts(tab) == "0 new, 0 already there, 3 left out"
  })
}

test "confirming says why it's refused, once the logs have closed or the station has left" {
  play(() => {
    (ann, tab) = anns_desk(at: "10:30", others: bo_and_cy)
    choose(tab, good_file())
    expect tab.is_visible("Upload a log")
    is_closed = each(false, true)
    manager().send(if is_closed { closing_of(1) } else { taking_out(1, "W1AW", "ann") })
    wait(each(0s, 15s))
    tab.click("Confirm")
    why = if is_closed { "The logs have been closed" } else { "your station has been withdrawn" }
    expect tab.has_text(css(".upload"), why) and log_of(ann, 1) == []
    expect not tab.is_visible("Upload a log")
  })
}

test "an upload is saved once, whatever the network does and however often it's confirmed" {
  set_time_limit(2m)
  play(() => {
    (ann, tab) = anns_desk(at: "10:30", others: bo_and_cy)
    choose(tab, good_file())
    tab.set_network(
      each(
        NetworkMode.lost_reply(1),
        :lost_reply(every_time),
        :lost_request(every_time),
        :late_request(90s),
        :repeat(90s),
      )
    )
    tab.click("Confirm")
    if each(false, true) { tab.set_network(:offline) }
    wait(70s)
    tab.set_network(:ok)
    for _ in 0..3 {
      wait(15s)
      if tab.is_visible("Confirm") { tab.click("Confirm") }
    }

    expect log_of(ann, 1) == good_log and counts(tab) == "no preview"
  })
}

test "an upload that was saved with no reply and then deleted can be made again" {
  set_time_limit(2m)
  play(() => {
    (ann, tab) = anns_desk(at: "10:30", others: bo_and_cy)
    choose(tab, good_file())
    tab.set_network(:lost_reply(every_time))
    tab.click("Confirm")
    wait(70s)
    expect tab.is_visible("This may or may not have been saved. Please check.")
    tab.set_network(:ok)
    tab.click("Cancel")
    for logged in ann.send(Server.logs.mine(1)) { ann.send(Server.logs.delete(1, Seen.of(logged))) }
    wait(15s)
    choose(tab, good_file())
    tab.click("Confirm")
    expect tab.is_visible("Added 3 entries, and removed nothing.") and log_of(ann, 1) == good_log
  })
}
