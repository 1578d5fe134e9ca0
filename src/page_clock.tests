// What the page says of the time, on a device whose own clock is wrong.
import clock { FakeClock }
import test_tabs { BrowserTab, css }
import server/scenarios { move_clock, wait }
import ./logs { morning }
import ./main { play }
import ./manage { announced, manager }
import ./stations { entered }

with scenarios, test_tabs

fn clock_and_phase(tab: BrowserTab) -> Text { tab.texts(css(".utc-clock, .phase")).join(", ") }

fn warns_before_closing(tab: BrowserTab) -> Bool {
  tab.click("Close the logs")
  expect tab.has_text(css("dialog"), "Close the logs?")
  tab.has_text(css("dialog"), "The contest is still on the air.")
}

test "a manager's page and its warning go by the server's clock" {
  (after_nine, error, shown, is_warned) = each(
    (55m, 7m, "09:55 UTC, On the air", true),
    (0m, -65m, "09:00 UTC, On the air", true),
    (65m, -7m, "10:05 UTC, Logs due", false),
  )
  play(() => {
    move_clock(after_nine)
    (mo, id) = (manager(), announced(morning))
    with Clock = FakeClock { ms: (Clock.now() + error).ms() } {
      tab = mo.open_tab("/contests/{id}")
      expect clock_and_phase(tab) == shown
      expect warns_before_closing(tab) == is_warned
    }
  })
}

const is_over = "The contest is over."

test "an operator's list and form go by the server's clock" {
  play(() => {
    ann = entered("ann", announced(morning), "W1AW")
    with Clock = FakeClock { ms: (Clock.now() + 65m).ms() } {
      tab = ann.open_tab("/")
      expect clock_and_phase(tab) == "09:00 UTC, On the air"
      tab.click("Morning Sprint")
      expect tab.attribute("Time (UTC)", "placeholder") == "now"
      expect not tab.has_text(css(".advice"), is_over)
    }
  })
}
