// These read back what the page shows of one evening, whose results were worked out by hand.
import test_tabs { BrowserTab, css, role }
import server/scenarios { TestClient, becomes_true, wait }
import ../share/callsign { TypedCall }
import ../share/contest { Details }
import ../share/entry { Serial, TypedTime }
import ../share/samples { morning, sprint }
import ./main { play }
import ./stations
import ./testing/club { announced, closing_of, entered, logging, manager }
import ./testing/desk { log_by_form, rows_shown }

with scenarios

// Has someone enter, and type in a log whose lines are a time, a callsign, and the numbers sent and
// heard.
fn station(
  name: Str,
  id: Int,
  call: TypedCall,
  log: [(TypedTime, TypedCall, Serial, Serial)],
) -> TestClient {
  operator = entered(name, id, call)
  for (time, worked, sent, heard) in log { operator.send(logging(id, time, worked, sent, heard)) }
  operator
}

// Plays contest 1 up to its closing, and returns Ann.
fn evening() -> TestClient {
  id = announced(Details { ..sprint, tolerance: 5 })
  _ = station("bo", id, "K2BO", [
    ("07:06", "W1AW", 1, 1),
    ("07:15", "N3CY", 2, 2),
    ("07:40", "W1AW", 3, 6),
    ("07:50", "VE3DI/P", 4, 2),
  ])
  _ = station("cy", id, "N3CY", [
    ("07:10", "W1AW", 1, 2), ("07:15", "K2BO", 2, 9), ("07:55", "K4ED", 3, 2),
  ])
  _ = station("di", id, "VE3DI/P", [
    ("07:20", "W1AW", 1, 3), ("07:50", "K2BO", 2, 4), ("08:00", "N3CY", 3, 4),
  ])
  _ = station("ed", id, "K4ED", [("07:38", "W1AW", 1, 5), ("07:56", "N3CY", 2, 3)])
  _ = station("flo", id, "K5FL", [])
  station("ann", id, "W1AW", [
    ("07:05", "K2BO", 1, 1),
    ("07:10", "N3CY", 2, 7),
    ("07:20", "VE3DI", 3, 1),
    ("07:25", "K9ZZ", 4, 12),
    ("07:30", "K4ED", 5, 1),
    ("07:40", "K2BO", 6, 3),
    ("07:45", "K2BO", 7, 3),
  ])
}

fn closed_evening() -> TestClient {
  ann = evening()
  manager().send(closing_of(1))
  ann
}

test "a manager closes the logs, and an operator's screen turns into the standings" with test_tabs {
  play(() => {
    ann = evening()
    ann.send(Server.stations.set_finished(1, true))
    (anns, megs) = (ann.open_tab("/contests/1"), manager().open_tab("/contests/1"))
    expect not anns.is_visible("Close the logs")
    megs.click("Close the logs")
    expect megs.has_text(css("dialog"), "K2BO, K4ED, K5FL, N3CY, and VE3DI/P may still be logging.")
    expect not megs.has_text(css("dialog"), "still on the air")
    megs.click("Close and score")
    expect not megs.is_visible("Edit contest") and not megs.is_visible("See your checked log")

    expect becomes_true(15s, () => anns.is_visible("Standings")) and not anns.is_visible("Log it")
    expect anns.texts(css(".scorecard dt"))
      == ["Place", "Points", "Missing", "Miscopied", "Repeated"]
    expect anns.texts(css(".scorecard dd")) == ["3 of 6", "1", "3", "1", "2"]
    expect anns.texts(css(".standings .mine")) == ["W1AW"]
    expect anns.texts(css(".standings tr:has(.place svg) .call")) == ["K2BO"]

    // Each row has the place, the station, and its points, missing, miscopied and repeated.
    expect rows_shown(anns, ".standings") == [
      "1 K2BO bo 3 0 0 1",
      "2 N3CY cy 2 0 1 0",
      "3 K4ED ed 1 1 0 0",
      "3 VE3DI/P di 1 2 0 0",
      "3 W1AW ann 1 3 1 2",
      "6 K5FL flo 0 0 0 0",
    ]

    // Ann's seven entries fill the bar, so Bo's three points take three sevenths of it.
    expect anns.attribute(css(".standings tr:first-child .verdict-scored"), "style")
      == "width: 42%;"
  })
}

test "an operator whose contact arrives just after the closing is told so" with test_tabs {
  play(() => {
    id = announced()
    tab = entered("ann", id, "W1AW").open_tab("/contests/{id}")
    tab.set_network(:late_request(5s))
    log_by_form(tab, "K2BO", "1", time: "0710")
    manager().send(closing_of(id))
    wait(10s)
    expect tab.has_text(css("body"), "The logs have been closed")
    expect rows_shown(tab, ".standings") == ["1 W1AW ann 0 0 0 0"]
  })
}

test "a manager is warned before closing a contest that's on the air, even an empty one"
    with test_tabs {
  play(() => {
    tab = manager().open_tab("/contests/{announced(morning)}")
    tab.click("Close the logs")
    expect tab.has_text(css("dialog"), "The contest is still on the air. Everyone will see")
    tab.click("Close and score")
    expect tab.is_visible("No station took part.")
  })
}

test "an operator reads why each contact was lost, and follows one to the other log"
    with test_tabs {
  play(() => {
    tab = closed_evening().open_tab("/contests/1")
    tab.click("See your checked log")
    expect tab.texts(css(".scorecard dd")) == ["3 of 6", "1", "3", "1", "2"]
    expect rows_shown(tab, ".report") == [
      "K2BO 07:05 001 001 Scored Both logs agree.",
      "N3CY 07:10 002 007 Miscopied N3CY sent 001, but you logged 007.",
      "VE3DI 07:20 003 001 Missing This was probably VE3DI/P, who logged you at 07:20 with the same numbers.",
      "K9ZZ 07:25 004 012 Missing No station took part as K9ZZ, so there's no log to compare.",
      "K4ED 07:30 005 001 Missing K4ED logged you at 07:38. That's 8 minutes away, and the limit is 5.",
      "K2BO 07:40 006 003 Repeated Only one contact with K2BO counts, and that's the one at 07:05.",
      "K2BO 07:45 007 003 Repeated Only one contact with K2BO counts, and that's the one at 07:05.",
    ]
    expect tab.texts(css(".report a")) == ["K2BO", "N3CY", "K4ED", "K2BO", "K2BO"]

    tab.click("N3CY")
    expect rows_shown(tab, ".report") == [
      "W1AW 07:10 001 002 Scored W1AW miscopied 001 as 007, which costs only them.",
      "K2BO 07:15 002 009 Miscopied K2BO sent 002, but N3CY logged 009.",
      "K4ED 07:55 003 002 Scored Both logs agree.",
    ]
  })
}

test "a log whose callsign has a slash can be opened, reloaded and downloaded" with test_tabs {
  play(() => {
    tab = closed_evening().open_tab("/contests/1")
    tab.click("VE3DI/P")
    tab.reload()
    tab.click("Download")
    expect tab.downloads()[0].text().lines() == [
      "Time (UTC),Callsign,Sent,Heard,Result,Why",
      `07:20,W1AW,1,3,missing,"W1AW probably logged VE3DI/P as VE3DI, at 07:20 with the same numbers."`,
      "07:50,K2BO,2,4,scored,Both logs agree.",
      "08:00,N3CY,3,4,missing,N3CY didn't log VE3DI/P.",
    ]
  })
}

test "an entry whose partner is taken says so, and a log can be narrowed to one result"
    with test_tabs {
  play(() => {
    id = announced()
    _ = station("bo", id, "K2BO", [("07:30", "W1AW", 1, 2)])
    ann = station("ann", id, "W1AW", [("07:10", "K2BO", 1, 1), ("07:30", "K2BO", 2, 1)])
    tab = ann.open_tab("/contests/{id}/logs/K2BO")
    expect tab.is_visible("The logs are private until a manager closes them.")

    manager().send(closing_of(id))
    tab.visit("/contests/{id}")
    expect tab.is_visible(role(:img, "W1AW with K2BO: Scored"))
    tab.click("See your checked log")
    tab.click(css(".row button", text: "Result"))
    tab.click(css("label", text: "Missing 1"))
    expect rows_shown(tab, ".report") == [
      "K2BO 07:10 001 001 Missing K2BO logged you at 07:30, but that pairs with another entry here.",
    ]
  })
}

fn searched(tab: BrowserTab, words: Str) -> List<Text> {
  tab.type("Search", words)
  wait(1s)
  rows_shown(tab, ".report")
}

test "a checked log is searched by a time or a number as it's shown" with test_tabs {
  play(() => {
    tab = closed_evening().open_tab("/contests/1/logs/W1AW")
    expect searched(tab, each("07:25", "004", "012"))
      == ["K9ZZ 07:25 004 012 Missing No station took part as K9ZZ, so there's no log to compare."]

    // The year isn't shown.
    expect searched(tab, "027") == []
  })
}

test "a search of a checked log finds just the rows that show the word, whichever it is"
    with test_tabs {
  set_time_limit(2m)
  play(() => {
    tab = closed_evening().open_tab("/contests/1/logs/W1AW")
    rows = rows_shown(tab, ".report")
    shown = rows.flat_map(row => row.split(' ').list().map(word => Text(word)))
    for word in Set.of(shown + List.filled_by(100, n => "{n}")) {
      expected = rows.filter(row => row.lower_ascii().contains(word.lower_ascii()))
      expect (word, searched(tab, word)) == (word, expected)
    }
  })
}

test "the grid shows how each station's contact with each other turned out" with test_tabs {
  play(() => {
    tab = closed_evening().open_tab("/contests/1")
    calls: List<Text> = ["K2BO", "N3CY", "K4ED", "VE3DI/P", "W1AW", "K5FL"]
    expect tab.texts(css(".contact-grid thead th")) == calls
      and tab.texts(css(".contact-grid tbody th")) == calls

    drawn = List.filled_by(
      6,
      row => List
        .filled_by(6, column => {
          cell = ".contact-grid tbody tr:nth-child({row + 1}) td:nth-of-type({column + 1})"
          marks = [("scored", "+"), ("missing", "?"), ("miscopied", "x")]
          Text(
            marks.first_where(mark => tab.count(css("{cell} .verdict-{mark.0}")) == 1)?.1 else "."
          )
        })
        .join(""),
    )
    expect drawn == [".+.++.", "x.+.+.", ".+..?.", "+?..?.", "+x?...", "......"]
    expect tab.is_visible(role(:img, "W1AW with N3CY: Miscopied"))
  })
}

test "the first screen lists who won each closed contest, and the viewer's place" with test_tabs {
  play(() => {
    ann = closed_evening()
    quiet = announced(morning)
    _ = entered("gus", quiet, "K6GUS")
    manager().send(closing_of(quiet))

    tab = ann.open_tab("/")
    expect rows_shown(tab, ".past")
      == ["Morning Sprint Mar 1, 2027 1", "Monday Sprint Mar 1, 2027 K2BO 6 3"]
    expect tab.is_visible("No contest is coming up.")
  })
}

test "stations that tie both win, and one that logged nothing is still ranked" with test_tabs {
  play(() => {
    id = announced(morning)
    ann = station("ann", id, "W1AW", [("08:30", "K2BO", 1, 4)])
    _ = (station("bo", id, "K2BO", [("08:30", "W1AW", 4, 1)]), station("cy", id, "N3CY", []))
    manager().send(closing_of(id))

    tab = ann.open_tab("/")
    expect rows_shown(tab, ".past") == ["Morning Sprint Mar 1, 2027 K2BO, W1AW 3 1"]
    tab.visit("/contests/{id}/logs/N3CY")
    expect tab.texts(css(".scorecard dd"))[0] == "3 of 3"
    expect tab.is_visible("This station logged no contacts.")
  })
}
