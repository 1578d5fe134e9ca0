// Uploading contacts that the log already has, from a download or with other times.
import calls { Seen }
import test_tabs { css }
import server/scenarios { wait }
import ../share/samples { cabrillo_of, fast_clock_file, moved_log }
import ./logs
import ./main { play }
import ./testing/club { log_of, logging }
import ./testing/desk { anns_desk, bo_and_cy }
import ./testing/upload_steps { alerts, choose, counts, move_times, refused_for }

with scenarios, test_tabs

test "a download has the whole log, oldest first, and uploading it changes nothing" {
  play(() => {
    (ann, tab) = anns_desk(at: "10:30", others: bo_and_cy)
    ann.send(logging(1, "0841", "N3CY", 2, 17))
    for _ in 0..2 { ann.send(logging(1, "0830", "K2BO", 1, 4)) }
    tab.click("Download my log")
    [download] = tab.downloads() else panic("there isn't just one")
    expect download.name == "W1AW.log" and download.text() == """
      START-OF-LOG: 3.0
      CALLSIGN: W1AW
      QSO: 0 XX 2027-03-01 0830 W1AW 001 K2BO 004
      QSO: 0 XX 2027-03-01 0830 W1AW 001 K2BO 004
      QSO: 0 XX 2027-03-01 0841 W1AW 002 N3CY 017
      END-OF-LOG:

      """

    before = ann.send(Server.logs.mine(1))
    choose(tab, download.body)
    tab.click(each("Add to my log", "Replace my log"))
    expect counts(tab) == "0 new, 3 already there, 0 left out"
    expect tab.is_visible("Confirming adds nothing, and removes nothing.")
    tab.click("Confirm")
    expect ann.send(Server.logs.mine(1)) == before

    ann.send(Server.logs.delete(1, Seen.of(before[1])))
    choose(tab, download.body)
    expect counts(tab) == "1 new, 2 already there, 0 left out"
  })
}

test "an empty log can be downloaded, but that file can't be uploaded" {
  play(() => {
    (_, tab) = anns_desk()
    tab.click("Download my log")
    [download] = tab.downloads() else panic("there isn't just one")
    expect download.text() == "START-OF-LOG: 3.0\nCALLSIGN: W1AW\nEND-OF-LOG:\n"
    choose(tab, download.body)
    expect counts(tab) == "0 new, 0 already there, 0 left out" and tab.is_disabled("Confirm")
    expect alerts(tab)
      == ["This can't be uploaded. None of the file's contacts is new or already in your log."]
  })
}

test "a log that was typed by a wrong clock is put right by replacing it with its download" {
  play(() => {
    (ann, tab) = anns_desk(at: "10:30", others: bo_and_cy)
    ann.send(logging(1, "0807", "K2BO", 1, 4))
    tab.click("Download my log")
    choose(tab, tab.downloads()[0].body)
    move_times(tab, "7", "earlier")
    tab.click("Replace my log")
    tab.click("Confirm")
    expect log_of(ann, 1) == ["08:00 K2BO 1 4"]
  })
}

test "adding a file again with another move is refused, and replacing puts its times right" {
  play(() => {
    (ann, tab) = anns_desk(at: "10:30", others: bo_and_cy)
    choose(tab, fast_clock_file)
    tab.click("Confirm")
    expect log_of(ann, 1) == ["08:48 N3CY 2 17", "08:07 K2BO 1 4"]
    choose(tab, fast_clock_file)
    expect alerts(tab) == []
    move_times(tab, "7", "earlier")
    expect counts(tab) == "3 new, 0 already there, 0 left out"
    expect refused_for(tab)
      == ["K2BO sent 001, heard 004 08:07 08:00", "N3CY sent 002, heard 017 08:48 08:41"]
    tab.click("Replace my log")
    expect alerts(tab) == [] and not tab.is_visible(css(".mistimed"))
    tab.click("Confirm")
    expect log_of(ann, 1) == moved_log

    // The next time, she forgets the move at first.
    choose(tab, fast_clock_file)
    expect refused_for(tab)
      == ["K2BO sent 001, heard 004 08:00 08:07", "N3CY sent 002, heard 017 08:41 08:48"]
    move_times(tab, "7", "earlier")
    expect counts(tab) == "0 new, 3 already there, 0 left out" and alerts(tab) == []
    tab.click("Confirm")
    expect log_of(ann, 1) == moved_log
  })
}

test "a typed entry that's a minute off stops an addition, until it's corrected" {
  play(() => {
    (ann, tab) = anns_desk(at: "10:30", others: bo_and_cy)
    ann.send(logging(1, "0801", "K2BO", 1, 4))
    choose(tab, fast_clock_file)
    move_times(tab, "7", "earlier")
    expect refused_for(tab) == ["K2BO sent 001, heard 004 08:01 08:00"]
    tab.click("Cancel")
    wait(15s)
    tab.click("Correct K2BO at 08:01")
    tab.type("Time in UTC", "0800")
    tab.click("Save")

    choose(tab, fast_clock_file)
    move_times(tab, "7", "earlier")
    expect counts(tab) == "2 new, 1 already there, 0 left out"
    tab.click("Confirm")
    expect log_of(ann, 1) == moved_log
  })
}

test "an entry with another number is another contact, and doesn't stop an addition" {
  play(() => {
    (ann, tab) = anns_desk(at: "10:30", others: bo_and_cy)
    ann.send(logging(1, "0801", "K2BO", 1, 14))
    choose(tab, fast_clock_file)
    move_times(tab, "7", "earlier")
    tab.click("Confirm")
    expect log_of(ann, 1) == [moved_log[0], moved_log[1], "08:01 K2BO 1 14", moved_log[2]]
  })
}

test "an entry that a contact stands for stops nothing, and a moved download can only replace" {
  play(() => {
    (ann, tab) = anns_desk(at: "10:30", others: bo_and_cy)
    ann.send(logging(1, "0830", "K2BO", 1, 4))
    choose(tab, cabrillo_of(["0830 W1AW 1 K2BO 4", "0850 W1AW 1 K2BO 4"]))
    expect counts(tab) == "1 new, 1 already there, 0 left out"
    tab.click("Confirm")
    expect log_of(ann, 1) == ["08:50 K2BO 1 4", "08:30 K2BO 1 4"]

    tab.click("Download my log")
    choose(tab, tab.downloads()[0].body)
    move_times(tab, "20", "later")
    expect counts(tab) == "1 new, 1 already there, 0 left out"
    expect refused_for(tab) == ["K2BO sent 001, heard 004 08:30 09:10"]
    tab.click("Replace my log")
    tab.click("Confirm")
    expect log_of(ann, 1) == ["09:10 K2BO 1 4", "08:50 K2BO 1 4"]
  })
}

// This is one of the limits in README.md.
test "a contact that was made under another callsign can stand for an entry, once it's moved" {
  play(() => {
    (ann, tab) = anns_desk(at: "10:30", others: bo_and_cy)
    file = cabrillo_of(["0830 W1AW 1 K2BO 4", "0823 W1AW/P 1 K2BO 4"])
    choose(tab, file)
    expect counts(tab) == "1 new, 0 already there, 1 left out"
    tab.click("Confirm")
    expect log_of(ann, 1) == ["08:30 K2BO 1 4"]

    choose(tab, file)
    move_times(tab, "7", "later")
    expect counts(tab) == "1 new, 1 already there, 0 left out"
    tab.click("Confirm")
    expect log_of(ann, 1) == ["08:37 K2BO 1 4", "08:30 K2BO 1 4"]
  })
}
