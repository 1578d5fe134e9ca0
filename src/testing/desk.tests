// What an operator does and sees on a contest's page.
import test_tabs { BrowserTab, css, role }
import server/scenarios { TestClient, wait }
import ../../share/callsign { TypedCall }
import ../../share/contest { Details }
import ../../share/samples { morning }
import ./club { ann_entered, entered }

pub const bo_and_cy: List<TypedCall> = ["K2BO", "N3CY"]

// Ann has entered contest 1, as have the stations in `others`, and she has its page open.
pub fn anns_desk(
  details: Details = morning,
  at: Str = "09:00",
  others: [TypedCall] = [],
) -> (TestClient, BrowserTab) {
  ann = ann_entered(details, at: at)
  for i, call in others { _ = entered("other{i}", 1, call) }
  tab = ann.open_tab("/contests/1")
  (ann, tab)
}

// The log's columns have the same names as the form's fields.
pub fn field(label: Str) -> Text { role(:field, label) }

pub fn log_by_form(tab: BrowserTab, call: Str, heard: Str, time: Str = "") {
  tab.type(field("Callsign"), call)
  tab.type(field("Heard"), heard)
  tab.type("Time (UTC)", time)
  tab.click("Log it")
}

// Types the callsign, both numbers and the time, but leaves any field that already has its text.
pub fn fill_in(tab: BrowserTab, typed: [Str]) {
  for i, label in ["Callsign", "Sent", "Heard", "Time (UTC)"] {
    if tab.value(field(label)) != typed[i] { tab.type(field(label), typed[i]) }
  }
}

// The network comes back, and she presses again unless the page has got through by itself.
pub fn reconnect_and_press(tab: BrowserTab) {
  tab.set_network(:ok)
  wait(15s)
  if tab.value(field("Callsign")) != "" { tab.click("Log it") }
  expect tab.value(field("Callsign")) == ""
}

// What the time box shows while nothing is typed in it.
pub fn time_box(tab: BrowserTab) -> Text { tab.attribute("Time (UTC)", "placeholder") else "" }

// Each row of a table, with a space between its cells.
pub fn rows_shown(tab: BrowserTab, table: Str) -> List<Text> {
  width = tab.count(css("{table} thead th"))
  cells = tab.texts(css("{table} tbody :is(th, td)"))
  cells.chunks(width).map(row => row.filter(cell => not cell.is_empty()).join(" "))
}
