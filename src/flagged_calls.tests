// How the form and the log flag a callsign that won't score.
import test_tabs { BrowserTab, css }
import server/scenarios
import ./main { play }
import ./testing/desk { anns_desk, field, log_by_form }

with scenarios, test_tabs

fn warns_of(tab: BrowserTab, call: Str) -> Bool {
  tab.is_visible("No other station has entered as {call}. Check the callsign.")
}

test "the form warns of part of an entered callsign, once its box has been left" {
  play(() => {
    (_, tab) = anns_desk(others: ["VE3DI/P"])
    tab.resize(390, 800)
    tab.type(field("Callsign"), "VE3DI")
    expect not warns_of(tab, "VE3DI")
    tab.focus(field("Heard"))
    expect warns_of(tab, "VE3DI")
  })
}

test "a phone's log marks an unknown station and a repeat" {
  play(() => {
    (_, tab) = anns_desk(others: ["VE3DI/P"])
    tab.resize(390, 800)
    for call in ["VE3DI", "VE3DI/P", "VE3DI/P"] { log_by_form(tab, call, "4") }
    expect tab.texts(css(".log :is(.call, .badge)"))
      == ["VE3DI/P", "Repeat", "VE3DI/P", "VE3DI", "Unknown station"]
  })
}

type Exit = space | tab_key | tap

test "however its box is left, the form warns of just the callsigns that no other station has" {
  set_time_limit(2m)
  play(() => {
    (_, tab) = anns_desk(others: ["VE3DI/P", "K2BO", "K2BOB"])
    tab.resize(390, 800)
    exit = each(Exit.space, Exit.tab_key, Exit.tap)
    right: List<Text> = ["VE3DI/P", "ve3di/p", "K2BO", "K2BOB"]
    wrong: List<Text> = ["VE3DI", "3DI/P", "E3D", "k2b", "K2BO/P", "K9ZZ", "W1AW"]

    // The second time, they're in the log already.
    for _ in 0..2 {
      for typed in right + wrong {
        tab.type(field("Callsign"), typed)
        match exit {
          :space => tab.press("space")
          :tab_key => tab.press("tab")
          :tap => tab.click(field("Heard"))
        }

        expect (typed, warns_of(tab, typed.upper_ascii())) == (typed, wrong.has(typed))
        tab.type(field("Heard"), "4")
        tab.click("Log it")
      }
    }

    expect tab.is_visible("20 entries with 9 stations")  // That's all but her own.
  })
}

test "on any screen, the widest entries and their marks show with no sideways scrolling" {
  set_time_limit(2m)
  play(() => {
    (_, tab) = anns_desk(others: ["VP2E/W2WW/MM"])
    tab.resize(390, 800)
    for call in ["VP2E/W3WW/MM", "VP2E/W2WW/MM", "VP2E/W2WW/MM"] {
      tab.type(field("Sent"), "9999")
      log_by_form(tab, call, "9999")
    }

    for width in [390, 639, 640, 959, 960, 1023, 1024] {
      tab.resize(width, 800)
      expect tab.texts(css(".log .badge")) == ["Repeat", "Unknown station"]
      expect not tab.overflows_horizontally(css("html, .log, .log tbody :is(th, td)"))
      for mark in tab.bounding_boxes(css(".log :is(.badge, tbody button)")) {
        expect 0.0 <= mark.x and mark.x + mark.width <= F64(width)
      }
    }
  })
}
