// How the form and the log flag a callsign that won't score.
import test_tabs { BrowserTab, css }
import server/scenarios
import ../share/callsign { TypedCall }
import ./logs { field, log_by_form, morning, rows_shown }
import ./main { play }
import ./manage { announced }
import ./stations { entered }

with scenarios, test_tabs

// Ann has entered as W1AW, with these other stations.
fn anns_screen(others: [TypedCall], width: Int = 390) -> BrowserTab {
  id = announced(morning)
  for i, call in others { _ = entered("other{i}", id, call) }
  tab = entered("ann", id, "W1AW").open_tab("/contests/{id}")
  tab.resize(width, 800)
  tab
}

fn warns_of(tab: BrowserTab, call: Str) -> Bool {
  tab.is_visible("No other station has entered as {call}. Check the callsign.")
}

test "the form warns of part of an entered callsign, once its box has been left" {
  play(() => {
    tab = anns_screen(["VE3DI/P"])
    tab.type(field("Callsign"), "VE3DI")
    expect not warns_of(tab, "VE3DI")
    tab.focus(field("Heard"))
    expect warns_of(tab, "VE3DI")
  })
}

test "a phone's log marks an unknown station and a repeat" {
  play(() => {
    tab = anns_screen(["VE3DI/P"])
    for call in ["VE3DI", "VE3DI/P", "VE3DI/P"] { log_by_form(tab, call, "4") }
    expect rows_shown(tab, ".log") == [
      "09:00 VE3DI/P 003 004 Repeat",
      "09:00 VE3DI/P 002 004",
      "09:00 VE3DI 001 004 Unknown station",
    ]
    expect tab.texts(css(".log .badge")) == ["Repeat", "Unknown station"]
  })
}
