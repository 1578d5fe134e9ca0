// Moving a file's times in its preview.
import test_tabs { BrowserTab, css, open_blank_tab }
import server/scenarios { wait }
import ../share/samples { cabrillo_of, fast_clock_file, last_night, local_time_file, moved_log }
import ./account { sign_in_by_form }
import ./logs
import ./main { play }
import ./testing/club { ann_entered, closing_of, entered, log_of, logging, manager, scores }
import ./testing/desk { anns_desk, bo_and_cy, rows_shown }
import ./testing/upload_steps {
  Interruption, alerts, choose, counts, interrupt, is_outside, move_times, outdated,
}

with scenarios, test_tabs

fn move_shown(tab: BrowserTab) -> Text {
  "{tab.value("Move its times")} {tab.value("Earlier or later")}"
}

test "a file whose clock was fast scores for everyone, but only if its times are moved" {
  play(() => {
    ann = ann_entered(at: "10:30")
    entered("bo", 1, "K2BO").send(logging(1, "08:00", "W1AW", 4, 1))
    entered("cy", 1, "N3CY").send(logging(1, "08:41", "W1AW", 17, 2))
    tab = ann.open_tab("/contests/1")
    choose(tab, fast_clock_file)
    expect move_shown(tab) == "0 earlier" and counts(tab) == "2 new, 0 already there, 1 left out"
    expect rows_shown(tab, ".left-out") == ["4 10:07 on Mar 1, 2027 {is_outside}"]
    expect tab.is_visible("Confirming adds 2 entries, and removes nothing.")

    is_moved = each(true, false)
    if is_moved {
      move_times(tab, "7", "earlier")
      expect counts(tab) == "3 new, 0 already there, 0 left out"
      expect rows_shown(tab, ".new")
        == ["08:00 K2BO 001 004", "08:41 N3CY 002 017", "10:00 K9ZZ Unknown station 003 009"]
      expect tab.is_visible(
        "Times are moved 7 minutes earlier. Confirming adds 3 entries, and removes nothing."
      )
    }

    tab.click("Confirm")
    manager().send(closing_of(1))
    if is_moved {
      expect log_of(ann, 1) == moved_log and scores(1) == ["W1AW 2", "K2BO 1", "N3CY 1"]
    } else {
      expect scores(1) == ["K2BO 0", "N3CY 0", "W1AW 0"]
    }
  })
}

test "the preview follows the move as it's changed, and Enter doesn't confirm" {
  play(() => {
    (ann, tab) = anns_desk()
    choose(tab, fast_clock_file)
    move_times(tab, "1", "later")
    expect tab.has_text(css(".upload [role=status]"), "Times are moved 1 minute later.")
    move_times(tab, "8", "earlier")
    expect rows_shown(tab, ".left-out")[0] == "2 07:59 on Mar 1, 2027 {is_outside}"
    move_times(tab, "17", "later")
    tab.press_in("Move its times", "enter")
    expect counts(tab) == "2 new, 0 already there, 1 left out" and log_of(ann, 1) == []
    expect move_shown(tab) == "17 later"

    move_times(tab, "18", "later")
    expect rows_shown(tab, ".left-out") == [
      "3 09:06 on Mar 1, 2027 hasn't come yet. It's 09:00 UTC now.",
      "4 10:25 on Mar 1, 2027 {is_outside}",
    ]

    tab.click("Confirm")
    expect log_of(ann, 1) == ["08:25 K2BO 1 4"]
  })
}

test "an ADIF file on local time is moved to UTC, whatever the device's zone" {
  play(() => {
    ann = ann_entered(last_night)
    tab = open_blank_tab()
    tab.set_time_zone("Asia/Tokyo")
    tab.visit("/contests/1")
    sign_in_by_form(tab, "ann", "a-password")
    choose(tab, local_time_file)
    why = "on Feb 28, 2027 is outside the contest, Feb 28, 2027 · 23:30–01:30 UTC."
    expect rows_shown(tab, ".left-out") == ["1 18:59 {why}", "2 19:05 {why}"]
    expect tab.is_disabled("Confirm")
    move_times(tab, "300", "later")
    tab.click("Confirm")
    expect log_of(ann, 1) == ["00:05 N3CY 2 17", "23:59 K2BO 1 4"]
    expect ann.send(Server.logs.mine(1)).map(it => it.entry.at - last_night.starts) == [35m, 29m]
  })
}

test "only the file's times are moved, whether it's added or replaces the log" {
  play(() => {
    (ann, tab) = anns_desk(at: "10:30", others: bo_and_cy)
    ann.send(logging(1, "0800", "K2BO", 1, 4))
    ann.send(logging(1, "0900", "K4DI", 5, 2))
    choose(tab, fast_clock_file)
    move_times(tab, "7", "earlier")
    expect counts(tab) == "2 new, 1 already there, 0 left out"
    if each(false, true) {
      tab.click("Confirm")
      expect log_of(ann, 1) == [moved_log[0], "09:00 K4DI 5 2", moved_log[1], moved_log[2]]
      return
    }

    tab.click("Replace my log")
    expect rows_shown(tab, ".removed") == ["09:00 K4DI Unknown station 005 002"]
    tab.click("Confirm")
    expect log_of(ann, 1) == moved_log
  })
}

test "a fresh preview keeps the move" {
  play(() => {
    (ann, tab) = anns_desk(at: "10:30", others: bo_and_cy)
    choose(tab, fast_clock_file)
    move_times(tab, "7", "earlier")
    ann.send(logging(1, "0930", "K4DI", 5, 2))
    tab.click("Confirm")
    expect log_of(ann, 1) == ["09:30 K4DI 5 2"] and alerts(tab) == [Text(outdated)]
    expect move_shown(tab) == "7 earlier"
    tab.click("Confirm")
    expect log_of(ann, 1) == [moved_log[0], "09:30 K4DI 5 2", moved_log[1], moved_log[2]]
  })
}

test "each upload starts unmoved, and the move can't change while one is on its way" {
  play(() => {
    tab = ann_entered(at: "10:30").open_tab("/")
    tab.click("Morning Sprint")
    choose(tab, fast_clock_file)
    move_times(tab, each("0", "7"), each("earlier", "later"))
    interrupt(tab, each(Interruption.all))
    expect not tab.is_visible(css("#notices *"))
    choose(tab, fast_clock_file)
    wait(2s)
    expect move_shown(tab) == "0 earlier" and not tab.is_disabled("Move its times")
    expect tab.is_visible("Confirming adds 2 entries, and removes nothing.")
    tab.set_network(:offline)
    tab.click("Confirm")
    expect tab.is_disabled("Move its times") and tab.is_disabled("Earlier or later")
  })
}

test "only a whole number of minutes up to a day's can be confirmed, and blank is 0" {
  play(() => {
    (_, tab) = anns_desk(at: "10:30", others: bo_and_cy)
    choose(tab, fast_clock_file)
    at_zero = tab.texts(css(".lists, .upload [role=status]"))
    for wrong in ["1441", "1.5", "-7"] {
      move_times(tab, wrong, "earlier")
      expect alerts(tab)
        == ["This can't be uploaded. The minutes have to be a whole number from 0 to 1440."]
      expect tab.is_disabled("Confirm") and counts(tab) == "no preview"
      expect tab.attribute("Move its times", "aria-invalid") == "true"
    }

    move_times(tab, "", "later")
    expect tab.texts(css(".lists, .upload [role=status]")) == at_zero
    expect not tab.is_disabled("Confirm")

    move_times(tab, "1440", "later")
    expect rows_shown(tab, ".left-out") == [
      "2 08:07 on Mar 2, 2027 {is_outside}",
      "3 08:48 on Mar 2, 2027 {is_outside}",
      "4 10:07 on Mar 2, 2027 {is_outside}",
    ]

    expect alerts(tab)[0]
      .starts_with("Times are moved 1,440 minutes later. This can't be uploaded.")
  })
}

test "a time at either end of the calendar can be moved, and is still left out" {
  play(() => {
    (_, tab) = anns_desk(at: "10:30", others: bo_and_cy)
    lines =
      ["0000-01-01", "1970-01-01", "9999-12-31"].map(day => "QSO: 0 XX {day} 0830 W1AW 1 K2BO 4")
    choose(tab, "START-OF-LOG:\n" + lines.join("\n"))
    for (direction, day) in [("earlier", "Dec 31, 1969"), ("later", "Jan 2, 1970")] {
      move_times(tab, "1440", direction)
      expect counts(tab) == "0 new, 0 already there, 3 left out"
      expect rows_shown(tab, ".left-out")[1] == "3 08:30 on {day} {is_outside}"
    }
  })
}

test "a list that a move has shortened shows its rows, though a later page was open" {
  play(() => {
    (_, tab) = anns_desk(at: "10:30", others: bo_and_cy)
    choose(tab, cabrillo_of(List.filled_by(30, i => "10{i + 10} W1AW 1 K{i}A 4")))
    tab.click("Next page")
    move_times(tab, "38", "earlier")
    expect rows_shown(tab, ".left-out") == ["31 10:01 on Mar 1, 2027 {is_outside}"]
  })
}
