// What the page says of the time, on a device whose own clock is wrong.
import calls { Edit }
import clock { FakeClock }
import test_tabs { BrowserTab, css }
import server/scenarios { TestClient, becomes_true, move_clock, wait }
import ../share/contest { Details, Phase }
import ../share/samples { morning, sprint, today_at }
import ./contests
import ./main { play }
import ./manage
import ./stations
import ./testing/club { ann_entered, announced, closing_of, manager }
import ./testing/desk { time_box }

with scenarios, test_tabs

fn clock_and_phase(tab: BrowserTab) -> Text { tab.texts(css(".utc-clock, .phase")).join(", ") }

fn warns_before_closing(tab: BrowserTab) -> Bool {
  tab.click("Close the logs")
  expect tab.has_text(css("dialog"), "Close the logs?")
  tab.has_text(css("dialog"), "The contest is still on the air.")
}

test "a manager's page and its warning go by the server's clock" {
  (after_nine, error, shown, is_warned) = each(
    (55m, 7m, "09:55 UTC, On the air", true),
    (0m, -65m, "09:00 UTC, On the air", true),
    (65m, -7m, "10:05 UTC, Logs due", false),
  )
  play(() => {
    move_clock(after_nine)
    (mo, id) = (manager(), announced(morning))
    with Clock = FakeClock { ms: (Clock.now() + error).ms() } {
      tab = mo.open_tab("/contests/{id}")
      expect clock_and_phase(tab) == shown
      expect warns_before_closing(tab) == is_warned
    }
  })
}

const is_over = "The contest is over."

test "an operator's list and form go by the server's clock" {
  play(() => {
    ann = ann_entered()
    with Clock = FakeClock { ms: (Clock.now() + 65m).ms() } {
      tab = ann.open_tab("/")
      expect clock_and_phase(tab) == "09:00 UTC, On the air"
      tab.click("Morning Sprint")
      expect time_box(tab) == "now"
      expect not tab.has_text(css(".advice"), is_over)
    }
  })
}

table hours_of(phase: Phase) -> (Str, Str) {
  :upcoming => ("09:01", "10:00")
  :on_air   => ("09:00", "10:00")
  else      => ("08:00", "08:59")
}

// It's 09:00, which is as near as each phase gets to the next.
test "nothing on a page depends on its device's clock, however wrong that is" (
  phase: Phase,
  minutes_fast: i16,
) {
  set_time_limit(3m)
  play(() => {
    (starts, ends) = hours_of(phase)
    id = announced(Details { ..morning, starts: today_at(starts), ends: today_at(ends) })
    mo = manager()
    mo.send(Server.stations.enter(id, "N0MO"))
    if phase is :closed { mo.send(closing_of(id)) }
    right = screens(mo)
    with Clock = FakeClock { ms: (Clock.now() + Int(minutes_fast) * 1m).ms() } {
      expect screens(mo) == right
    }
  })
}

// All that the list of contests, the contest and the question before closing show.
fn screens(mo: TestClient) -> List<Text> {
  tab = mo.open_tab("/")
  var shown: List<Text> = [tab.screen()]
  tab.click("Morning Sprint")
  shown.push(tab.screen())
  if tab.is_visible("Log it") { shown.push(time_box(tab)) }
  if tab.is_visible("Close the logs") { tab.click("Close the logs") }
  shown.push(tab.screen())
  tab.close()
  shown
}

test "a page that's left open follows the contest from before its start to after its end" {
  play(() => {
    id = announced(Details { ..morning, starts: today_at("09:01"), ends: today_at("09:02") })
    manager().send(Server.stations.enter(id, "N0MO"))
    tab = manager().open_tab("/contests/{id}")
    wait(58s)
    expect clock_and_phase(tab) == "09:00 UTC, Coming up" and not tab.is_visible("Close the logs")
    expect tab.is_visible("You can log contacts from 09:01 UTC on the day.")
    wait(4s)
    expect clock_and_phase(tab) == "09:01 UTC, On the air" and tab.is_visible("Close the logs")
    tab.set_network(:offline)
    wait(116s)
    expect clock_and_phase(tab) == "09:02 UTC, On the air"
    wait(4s)
    expect clock_and_phase(tab) == "09:03 UTC, Logs due" and tab.has_text(css(".advice"), is_over)
  })
}

// In a sleep the device's date jumps too, but then so does the server's.
test "a device that sleeps or has its clock set shows no time until the server has given it" {
  (jump, sleep, shown) = each(
    (65m, 0m, "09:00 UTC, On the air"),
    (-65m, 0m, "09:00 UTC, On the air"),
    (65m, 65m, "10:05 UTC, Logs due"),
  )
  play(() => {
    (mo, id) = (manager(), announced(morning))
    var device = FakeClock { ms: Clock.now().ms() }
    device.jump_after(3s, jump)
    with Clock = edit device {
      tab = mo.open_tab("/contests/{id}")
      tab.set_network(:offline)
      move_clock(sleep)
      wait(10s)
      expect clock_and_phase(tab) == "--:-- UTC" and not tab.is_visible("Close the logs")
      tab.set_network(:ok)
      wait(5s)
      expect clock_and_phase(tab) == shown and tab.is_visible("Close the logs")
    }
  })
}

test "the question before closing isn't asked while the server can't give the time" {
  play(() => {
    tab = manager().open_tab("/contests/{announced(morning)}")
    tab.set_network(:offline)
    tab.click("Close the logs")
    expect becomes_true(80s, () => tab.is_visible("The server can't be reached. Please try again."))
    expect not tab.is_visible("Close the logs?")

    tab.set_network(:ok)
    wait(80s)
    expect manager().send(Server.contests.one(1)).closed_at is none
    expect not tab.is_visible("Close the logs?")
    expect warns_before_closing(tab)
  })
}

test "a question with no warning can't close a contest that has since been put back on the air" {
  play(() => {
    id = announced(sprint)
    tab = manager().open_tab("/contests/{id}")
    expect not warns_before_closing(tab)
    longer = Edit.of(sprint, Details { ..sprint, ends: today_at("10:00") })
    _ = manager().send(Server.manage.update(id, longer))
    wait(each(0s, 5s))
    move_clock(each(0m, 10m))
    wait(5s)
    tab.click("Close and score")
    expect manager().send(Server.contests.one(id)).closed_at is none
    wait(1s)
    expect warns_before_closing(tab)
  })
}
