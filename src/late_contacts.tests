// A contact whose first press of "Log it" doesn't get through at once.
import clock { FakeClock }
import test_server { NetworkMode, every_time }
import test_tabs { BrowserTab, css }
import server/scenarios { TestClient, move_clock, wait }
import ./closing { closing_of, scores }
import ./logs { field, log_by_form, log_of, logging, morning }
import ./main { play }
import ./manage { announced, manager }
import ./stations { entered }

with scenarios, test_tabs

const try_again = "The server can't be reached. Please try again."

test "a contact that's sent again keeps the time of its first press, and scores" {
  play(() => {
    id = announced(morning)
    entered("bo", id, "K2BO").send(logging(id, "09:00", "W1AW", 4, 1))
    ann = entered("ann", id, "W1AW")
    tab = ann.open_tab("/contests/{id}")
    tab.set_network(:offline)
    log_by_form(tab, "K2BO", "4")
    wait(2m)
    expect tab.is_visible(try_again)
    tab.click("Log it")
    wait(3m)
    expect tab.is_visible(try_again)

    tab.set_network(:ok)
    tab.click("Log it")
    expect log_of(ann, id) == ["09:00 K2BO 1 4"]
    manager().send(closing_of(id))
    expect scores(id) == ["K2BO 1", "W1AW 1"]
  })
}

// Ann has entered contest 1, and has its page open.
fn ann_at_her_desk() -> (TestClient, BrowserTab) {
  ann = entered("ann", announced(morning), "W1AW")
  tab = ann.open_tab("/contests/1")
  (ann, tab)
}

// The network comes back, and she presses again unless the page has got through by itself.
fn reconnect_and_press(tab: BrowserTab) {
  tab.set_network(:ok)
  wait(15s)
  if tab.value(field("Callsign")) != "" { tab.click("Log it") }
  expect tab.value(field("Callsign")) == ""
}

// The page goes on trying by itself through the shorter trouble, into the next minute.
test "a contact has the minute of its first press, whatever holds it up and for how long" {
  set_time_limit(2m)
  play(() => {
    (ann, tab) = ann_at_her_desk()
    wait(55s)
    tab.set_network(
      each(NetworkMode.offline, :lost_request(every_time), :lost_reply(1), :late_request(30s))
    )
    log_by_form(tab, "K2BO", "4")
    if each(false, true) { tab.set_network(:offline) }
    wait(each(10s, 80s))
    reconnect_and_press(tab)
    expect log_of(ann, 1) == ["09:00 K2BO 1 4"]
  })
}

// A scene puts its device's clock right at the first wait, as a phone might by itself.
test "a device's clock makes no difference, even if it's put right between two presses" {
  set_time_limit(2m)
  (error, shown) = each((7m, "09:07 UTC"), (-7m, "08:53 UTC"))
  play(() => {
    ann = entered("ann", announced(morning), "W1AW")
    with Clock = FakeClock { ms: (Clock.now() + error).ms() } {
      tab = ann.open_tab("/contests/1")
      tab.set_network(:offline)
      log_by_form(tab, "K2BO", "4")
      expect tab.texts(css(".utc-clock")) == [Text(shown)]
      wait(5m)
      reconnect_and_press(tab)
      log_by_form(tab, "N3CY", "7")
    }

    expect log_of(ann, 1) == ["09:05 N3CY 2 7", "09:00 K2BO 1 4"]
  })
}

// To a page, `move_clock` is like a sleep: the date moves on, and its steady clock doesn't.
test "a device that sleeps before a press, or between two, still gives the first one's minute" {
  (before, expected) = each((0m, "09:00 K2BO 1 4"), (20m, "09:20 K2BO 1 4"))
  play(() => {
    (ann, tab) = ann_at_her_desk()
    tab.set_network(:offline)
    move_clock(before)
    wait(1s)
    log_by_form(tab, "K2BO", "4")
    wait(40s)
    move_clock(each(0m, 10m))
    wait(30s)
    reconnect_and_press(tab)
    expect log_of(ann, 1) == [Text(expected)]
  })
}
