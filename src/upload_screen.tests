// Choosing a file, reading its preview, and adding it to the log or replacing the log with it.
import test_tabs { css }
import server/scenarios
import ../share/samples {
  faulty_file, good_file, good_log, joined_file, last_night, overnight_file,
}
import ./main { play }
import ./testing/club { ann_entered, log_of, logging }
import ./testing/desk { anns_desk, bo_and_cy, rows_shown }
import ./testing/upload_steps { Interruption, alerts, choose, counts, interrupt, is_outside }

with scenarios, test_tabs

test "nothing is saved until the preview is confirmed, and then it's all already there" {
  play(() => {
    (ann, tab) = anns_desk(at: "10:30", others: bo_and_cy)
    choose(tab, good_file())
    expect counts(tab) == "3 new, 0 already there, 0 left out" and tab.is_checked("Add to my log")
    expect rows_shown(tab, ".new")
      == ["08:30 K2BO 001 004", "08:41 N3CY 002 017", "10:00 K9ZZ Unknown station 004 009"]
    tab.click("Cancel")
    expect counts(tab) == "no preview" and log_of(ann, 1) == []

    choose(tab, good_file())
    tab.click("Confirm")
    expect counts(tab) == "no preview" and tab.is_visible("Added 3 entries, and removed nothing.")
    expect rows_shown(tab, ".log")
      == ["10:00 K9ZZ 004 009 Unknown station", "08:41 N3CY 002 017", "08:30 K2BO 001 004"]

    choose(tab, good_file())
    expect counts(tab) == "0 new, 3 already there, 0 left out"
    tab.click("Confirm")
    expect log_of(ann, 1) == good_log
  })
}

test "a contact whose time hasn't come is left out" {
  play(() => {
    (_, tab) = anns_desk()
    choose(tab, good_file())
    expect counts(tab) == "2 new, 0 already there, 1 left out"
    expect rows_shown(tab, ".left-out")
      == ["7 10:00 on Mar 1, 2027 hasn't come yet. It's 09:00 UTC now."]
  })
}

test "each contact that's left out is explained, even if that leaves none to upload" {
  play(() => {
    (ann, tab) = anns_desk(at: "10:30", others: bo_and_cy)
    reasons: List<Text> = [
      "08:30 on Feb 28, 2027 {is_outside}",
      "10:01 on Mar 1, 2027 {is_outside}",
      "It was made under another callsign, W1AW/P.",
      "It's a contact with your own callsign.",
      "The number heard isn't from 1 to 9999.",
      "It can't be read.",
    ]

    choose(tab, faulty_file)
    expect counts(tab) == "1 new, 0 already there, 6 left out"
    expect tab.texts(css(".left-out th"))[0] == "Line"
    expect rows_shown(tab, ".left-out") == List.filled_by(6, i => "{i + 3} {reasons[i]}")
    tab.click("Confirm")

    choose(tab, faulty_file.lines().filter(line => not line.contains("K2BO")).join("\n"))
    tab.click(each("Add to my log", "Replace my log"))
    expect rows_shown(tab, ".left-out") == List.filled_by(6, i => "{i + 2} {reasons[i]}")
    expect alerts(tab)
      == ["This can't be uploaded. None of the file's contacts is new or already in your log."]
    expect tab.is_disabled("Confirm") and log_of(ann, 1) == ["08:00 K2BO 1 4"]
  })
}

test "an ADIF file's contacts get their own dates, in a contest that runs past midnight" {
  play(() => {
    (ann, tab) = anns_desk(last_night)
    choose(tab, overnight_file)
    expect counts(tab) == "2 new, 0 already there, 1 left out"
    expect tab.texts(css(".left-out th"))[0] == "Record"
    expect rows_shown(tab, ".left-out") == ["3 It has no number heard."]
    tab.click("Confirm")
    expect log_of(ann, 1) == ["00:05 N3CY 2 17", "23:59 K2BO 1 4"]
  })
}

test "a contact that has no end in joined ADIF files is listed as left out" {
  play(() => {
    (_, tab) = anns_desk(at: "10:30", others: bo_and_cy)
    choose(tab, joined_file)
    expect counts(tab) == "2 new, 0 already there, 1 left out"
    expect rows_shown(tab, ".new") == ["08:30 K2BO 001 004", "08:50 K4DI Unknown station 003 009"]
    expect rows_shown(tab, ".left-out") == ["2 It can't be read."]
  })
}

test "adding keeps what was typed, and replacing lists and removes what the file lacks" {
  play(() => {
    (ann, tab) = anns_desk(at: "10:30", others: bo_and_cy)
    ann.send(logging(1, "0830", "K2BO", 1, 4))
    ann.send(logging(1, "0841", "N3CY", 2, 71))
    ann.send(logging(1, "0900", "K4DI", 3, 1))
    choose(tab, good_file())
    expect counts(tab) == "2 new, 1 already there, 0 left out"
    tab.click("Replace my log")
    expect rows_shown(tab, ".removed")
      == ["08:41 N3CY 002 071", "09:00 K4DI Unknown station 003 001"]
    expect tab.is_visible("Confirming adds 2 entries, and removes 2 entries.")

    if each(false, true) {
      tab.click("Confirm")
      expect log_of(ann, 1) == good_log
        and tab.is_visible("Added 2 entries, and removed 2 entries.")
      return
    }

    tab.click("Add to my log")
    expect not tab.is_visible(css(".removed"))
    tab.click("Confirm")
    expect rows_shown(tab, ".log") == [
      "10:00 K9ZZ 004 009 Unknown station",
      "09:00 K4DI 003 001 Unknown station",
      "08:41 N3CY 002 017 Repeat",
      "08:41 N3CY 002 071",
      "08:30 K2BO 001 004",
    ]
  })
}

test "each upload starts at adding, and the choice can't change while one is on its way" {
  play(() => {
    tab = ann_entered(at: "10:30").open_tab("/")
    tab.click("Morning Sprint")
    choose(tab, good_file())
    tab.click("Replace my log")
    interrupt(tab, each(Interruption.all))
    choose(tab, good_file())
    expect tab.is_checked("Add to my log") and not tab.is_disabled("Replace my log")
    tab.set_network(:offline)
    tab.click("Confirm")
    expect tab.is_disabled("Replace my log")
  })
}
