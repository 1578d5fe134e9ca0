// Uploading a log through the page.
import calls { Edit, Seen }
import test_server { NetworkMode, every_time }
import test_tabs { BrowserTab, css, open_blank_tab }
import server/scenarios { wait }
import ../share/contest { Details }
import ../share/samples {
  cabrillo_of, fast_clock_file, faulty_file, good_file, good_log, joined_file, last_night,
  local_time_file, morning, moved_log, overnight_file, today_at,
}
import ./account { sign_in_by_form }
import ./logs
import ./main { play }
import ./stations
import ./testing/club {
  ann_entered, closing_of, entered, log_of, logging, manager, scores, taking_out, uploading,
}
import ./testing/desk { anns_desk, bo_and_cy, rows_shown }

with scenarios, test_tabs

fn choose(tab: BrowserTab, file: [u8]) {
  tab.add_file("log.txt", "text/plain", file)
  tab.type(css("input[type=file]"), "log.txt")
}

fn counts(tab: BrowserTab) -> Text {
  [new, already_there, left_out] = tab.texts(css(".upload dd")) else return "no preview"
  "{new} new, {already_there} already there, {left_out} left out"
}

fn alerts(tab: BrowserTab) -> List<Text> { tab.texts(css(".upload [role=alert]")) }

const is_outside = "is outside the contest, Mar 1, 2027 · 08:00–10:00 UTC."

const outdated =
  "Your log or your callsign had changed, so that press saved nothing. This is a fresh preview."

test "nothing is saved until the preview is confirmed, and then it's all already there" {
  play(() => {
    (ann, tab) = anns_desk(at: "10:30", others: bo_and_cy)
    choose(tab, good_file())
    expect counts(tab) == "3 new, 0 already there, 0 left out" and tab.is_checked("Add to my log")
    expect rows_shown(tab, ".new")
      == ["08:30 K2BO 001 004", "08:41 N3CY 002 017", "10:00 K9ZZ Unknown station 004 009"]
    tab.click("Cancel")
    expect counts(tab) == "no preview" and log_of(ann, 1) == []

    choose(tab, good_file())
    tab.click("Confirm")
    expect counts(tab) == "no preview" and tab.is_visible("Added 3 entries, and removed nothing.")
    expect rows_shown(tab, ".log")
      == ["10:00 K9ZZ 004 009 Unknown station", "08:41 N3CY 002 017", "08:30 K2BO 001 004"]

    choose(tab, good_file())
    expect counts(tab) == "0 new, 3 already there, 0 left out"
    tab.click("Confirm")
    expect log_of(ann, 1) == good_log
  })
}

test "a contact whose time hasn't come is left out" {
  play(() => {
    (_, tab) = anns_desk()
    choose(tab, good_file())
    expect counts(tab) == "2 new, 0 already there, 1 left out"
    expect rows_shown(tab, ".left-out")
      == ["7 10:00 on Mar 1, 2027 hasn't come yet. It's 09:00 UTC now."]
  })
}

test "each contact that's left out is explained, even if that leaves none to upload" {
  play(() => {
    (ann, tab) = anns_desk(at: "10:30", others: bo_and_cy)
    reasons: List<Text> = [
      "08:30 on Feb 28, 2027 {is_outside}",
      "10:01 on Mar 1, 2027 {is_outside}",
      "It was made under another callsign, W1AW/P.",
      "It's a contact with your own callsign.",
      "The number heard isn't from 1 to 9999.",
      "It can't be read.",
    ]

    choose(tab, faulty_file)
    expect counts(tab) == "1 new, 0 already there, 6 left out"
    expect tab.texts(css(".left-out th"))[0] == "Line"
    expect rows_shown(tab, ".left-out") == List.filled_by(6, i => "{i + 3} {reasons[i]}")
    tab.click("Confirm")

    choose(tab, faulty_file.lines().filter(line => not line.contains("K2BO")).join("\n"))
    tab.click(each("Add to my log", "Replace my log"))
    expect rows_shown(tab, ".left-out") == List.filled_by(6, i => "{i + 2} {reasons[i]}")
    expect alerts(tab)
      == ["This can't be uploaded. None of the file's contacts is new or already in your log."]
    expect tab.is_disabled("Confirm") and log_of(ann, 1) == ["08:00 K2BO 1 4"]
  })
}

test "an ADIF file's contacts get their own dates, in a contest that runs past midnight" {
  play(() => {
    (ann, tab) = anns_desk(last_night)
    choose(tab, overnight_file)
    expect counts(tab) == "2 new, 0 already there, 1 left out"
    expect tab.texts(css(".left-out th"))[0] == "Record"
    expect rows_shown(tab, ".left-out") == ["3 It has no number heard."]
    tab.click("Confirm")
    expect log_of(ann, 1) == ["00:05 N3CY 2 17", "23:59 K2BO 1 4"]
  })
}

test "a contact that has no end in joined ADIF files is listed as left out" {
  play(() => {
    (_, tab) = anns_desk(at: "10:30", others: bo_and_cy)
    choose(tab, joined_file)
    expect counts(tab) == "2 new, 0 already there, 1 left out"
    expect rows_shown(tab, ".new") == ["08:30 K2BO 001 004", "08:50 K4DI Unknown station 003 009"]
    expect rows_shown(tab, ".left-out") == ["2 It can't be read."]
  })
}

test "adding keeps what was typed, and replacing lists and removes what the file lacks" {
  play(() => {
    (ann, tab) = anns_desk(at: "10:30", others: bo_and_cy)
    ann.send(logging(1, "0830", "K2BO", 1, 4))
    ann.send(logging(1, "0841", "N3CY", 2, 71))
    ann.send(logging(1, "0900", "K4DI", 3, 1))
    choose(tab, good_file())
    expect counts(tab) == "2 new, 1 already there, 0 left out"
    tab.click("Replace my log")
    expect rows_shown(tab, ".removed")
      == ["08:41 N3CY 002 071", "09:00 K4DI Unknown station 003 001"]
    expect tab.is_visible("Confirming adds 2 entries, and removes 2 entries.")

    if each(false, true) {
      tab.click("Confirm")
      expect log_of(ann, 1) == good_log
        and tab.is_visible("Added 2 entries, and removed 2 entries.")
      return
    }

    tab.click("Add to my log")
    expect not tab.is_visible(css(".removed"))
    tab.click("Confirm")
    expect rows_shown(tab, ".log") == [
      "10:00 K9ZZ 004 009 Unknown station",
      "09:00 K4DI 003 001 Unknown station",
      "08:41 N3CY 002 017 Repeat",
      "08:41 N3CY 002 071",
      "08:30 K2BO 001 004",
    ]
  })
}

test "if the log has changed, confirming only gives a fresh preview, however long she waited" {
  play(() => {
    (ann, tab) = anns_desk(at: "10:30", others: bo_and_cy)
    choose(tab, good_file())
    tab.click("Replace my log")
    ann.send(logging(1, "0930", "K4DI", 5, 2))
    wait(each(0s, 15s))
    tab.click("Confirm")
    expect log_of(ann, 1) == ["09:30 K4DI 5 2"] and alerts(tab) == [Text(outdated)]
    expect rows_shown(tab, ".removed") == ["09:30 K4DI Unknown station 005 002"]
    tab.click("Confirm")
    expect log_of(ann, 1) == good_log
  })
}

test "if the callsign has changed, the fresh preview goes by the new one" {
  play(() => {
    (ann, tab) = anns_desk(at: "10:30", others: bo_and_cy)
    choose(tab, good_file())
    _ = ann.send(Server.stations.correct_call(1, Edit.of("W1AW", "W1AW/P")))
    tab.click("Confirm")
    expect log_of(ann, 1) == [] and counts(tab) == "0 new, 0 already there, 3 left out"
  })
}

test "confirming says why it's refused, once the logs have closed or the station has left" {
  play(() => {
    (ann, tab) = anns_desk(at: "10:30", others: bo_and_cy)
    choose(tab, good_file())
    expect tab.is_visible("Upload a log")
    is_closed = each(false, true)
    manager().send(if is_closed { closing_of(1) } else { taking_out(1, "W1AW", "ann") })
    wait(each(0s, 15s))
    tab.click("Confirm")
    why = if is_closed { "The logs have been closed" } else { "your station has been withdrawn" }
    expect tab.has_text(css(".upload"), why) and log_of(ann, 1) == []
    expect not tab.is_visible("Upload a log")
  })
}

test "an upload is saved once, whatever the network does and however often it's confirmed" {
  set_time_limit(2m)
  play(() => {
    (ann, tab) = anns_desk(at: "10:30", others: bo_and_cy)
    choose(tab, good_file())
    tab.set_network(
      each(
        NetworkMode.lost_reply(1),
        :lost_reply(every_time),
        :lost_request(every_time),
        :late_request(90s),
        :repeat(90s),
      )
    )
    tab.click("Confirm")
    if each(false, true) { tab.set_network(:offline) }
    wait(70s)
    tab.set_network(:ok)
    for _ in 0..3 {
      wait(15s)
      if tab.is_visible("Confirm") { tab.click("Confirm") }
    }

    expect log_of(ann, 1) == good_log and counts(tab) == "no preview"
  })
}

test "an upload that was saved with no reply and then deleted can be made again" {
  set_time_limit(2m)
  play(() => {
    (ann, tab) = anns_desk(at: "10:30", others: bo_and_cy)
    choose(tab, good_file())
    tab.set_network(:lost_reply(every_time))
    tab.click("Confirm")
    wait(70s)
    expect tab.is_visible("This may or may not have been saved. Please check.")
    tab.set_network(:ok)
    tab.click("Cancel")
    for logged in ann.send(Server.logs.mine(1)) { ann.send(Server.logs.delete(1, Seen.of(logged))) }
    wait(15s)
    choose(tab, good_file())
    tab.click("Confirm")
    expect tab.is_visible("Added 3 entries, and removed nothing.") and log_of(ann, 1) == good_log
  })
}

test "a file is refused if it's of neither kind, or over 2 MB, or the contest hasn't started" {
  set_time_limit(2m)
  play(() => {
    hours = Details { ..morning, starts: today_at("09:03") }
    (_, tab) = anns_desk(hours)
    largest = cabrillo_of(["0903 W1AW 1 K2BO 4"]).pad_end(2_000_000)
    for (file, why) in [
      (Text("08:30,K2BO,1,4"), "That file is neither Cabrillo nor ADIF."),
      (largest + " ", "That file is too large. The limit is 2 MB."),
      (copy largest, "The contest hasn't started yet. It runs 09:03–10:00 UTC."),
    ] {
      choose(tab, file)
      expect alerts(tab) == [Text(why)] and counts(tab) == "no preview"
      tab.click("Close")
    }

    wait(3m)
    choose(tab, largest)
    expect counts(tab) == "1 new, 0 already there, 0 left out"
  })
}

test "too many contacts with one callsign are refused whole, unless replacing makes room" {
  play(() => {
    (ann, tab) = anns_desk(at: "10:30", others: bo_and_cy)
    lines = List.filled_by(21, i => "0830 W1AW {i + 1} K2BO 4")
    too_many =
      "This can't be uploaded. Your log would have 21 entries with K2BO, and the limit is 20."
    choose(tab, cabrillo_of(lines))
    expect alerts(tab) == [Text(too_many)] and tab.is_disabled("Confirm")
    tab.click("Cancel")

    ann.send(logging(1, "0900", "K2BO", 1, 1))
    choose(tab, cabrillo_of(lines[..20]))
    expect alerts(tab) == [Text(too_many)] and tab.is_disabled("Confirm")
    tab.click("Replace my log")
    tab.click("Confirm")
    expect log_of(ann, 1).size == 20
  })
}

test "a thousand contacts go into an empty log, in either format" {
  set_time_limit(2m)
  play(() => {
    (ann, tab) = anns_desk(at: "10:30", others: bo_and_cy)
    as_cabrillo = cabrillo_of(List.filled_by(1_000, i => "0830 W1AW {i + 1} K{i % 50 + 10}A 4"))
    as_adif = List.filled_by(1_000, i => {
      sent = (i + 1).zero_pad(4)
      "<QSO_DATE:8>20270301<TIME_ON:4>0830<CALL:4>K{i % 50 + 10}A<STX:4>{sent}<SRX:1>4<EOR>"
    })

    choose(tab, each(as_cabrillo, as_adif.join("\n")))
    expect counts(tab) == "1,000 new, 0 already there, 0 left out"
    tab.click("Confirm")
    expect log_of(ann, 1).reversed()
      == List.filled_by(1_000, i => "08:30 K{i % 50 + 10}A {i + 1} 4")
  })
}

type Interruption = cancel | reload | elsewhere

fn interrupt(tab: BrowserTab, how: Interruption) {
  match how {
    :cancel => tab.click("Cancel")
    :reload => tab.reload()
    :elsewhere => {
      tab.back()
      tab.forward()
    }
  }
}

test "each upload starts at adding, and the choice can't change while one is on its way" {
  play(() => {
    tab = ann_entered(at: "10:30").open_tab("/")
    tab.click("Morning Sprint")
    choose(tab, good_file())
    tab.click("Replace my log")
    interrupt(tab, each(Interruption.all))
    choose(tab, good_file())
    expect tab.is_checked("Add to my log") and not tab.is_disabled("Replace my log")
    tab.set_network(:offline)
    tab.click("Confirm")
    expect tab.is_disabled("Replace my log")
  })
}

test "on a phone, the widest preview fits, and its buttons stay in view" {
  set_time_limit(2m)
  play(() => {
    (ann, tab) = anns_desk(at: "10:30", others: bo_and_cy)
    ann.send(logging(1, "0900", "VP2E/W3WW/MM", 9999, 9999))
    tab.resize(360, 640)
    wide = List.filled_by(30, i => "0830 W1AW 9999 VP2E/W{i + 10}W/MM 9999")
    choose(tab, cabrillo_of(wide + ["0830 {"W".repeat(99)} 1 K2BO 4"]))
    tab.click("Replace my log")
    expect counts(tab) == "30 new, 0 already there, 1 left out"
    expect not tab.overflows_horizontally(css("html, .upload, .lists, .lists > div > *"))
    button = tab.bounding_box("Confirm")
    expect button.y + button.height <= 640.0

    move_times(tab, "1440", "earlier")
    expect not tab.overflows_horizontally(
      css("html, .upload, .lists > div > *, .move, .move input")
    )
    expect tab.bounding_box(css(".move")).height < 48.0
    disabled_button = tab.bounding_box("Confirm")
    expect disabled_button.y + disabled_button.height <= 640.0
  })
}

test "on a phone, the widest refusal for other times fits too" {
  set_time_limit(2m)
  play(() => {
    (ann, tab) = anns_desk(at: "10:30", others: bo_and_cy)
    ann.send(logging(1, "0900", "VP2E/W3WW/MM", 9999, 9999))
    tab.resize(360, 640)
    choose(tab, cabrillo_of(["0830 W1AW 9999 VP2E/W3WW/MM 9999"]))
    move_times(tab, "10", "earlier")
    expect refused_for(tab) == ["VP2E/W3WW/MM sent 9999, heard 9999 09:00 08:20"]
    expect not tab.overflows_horizontally(css("html, .upload, .lists, .lists > div > *"))
    button = tab.bounding_box("Confirm")
    expect button.y + button.height <= 640.0
  })
}

test "a download has the whole log, oldest first, and uploading it changes nothing" {
  play(() => {
    (ann, tab) = anns_desk(at: "10:30", others: bo_and_cy)
    ann.send(logging(1, "0841", "N3CY", 2, 17))
    for _ in 0..2 { ann.send(logging(1, "0830", "K2BO", 1, 4)) }
    tab.click("Download my log")
    [download] = tab.downloads() else panic("there isn't just one")
    expect download.name == "W1AW.log" and download.text() == """
      START-OF-LOG: 3.0
      CALLSIGN: W1AW
      QSO: 0 XX 2027-03-01 0830 W1AW 001 K2BO 004
      QSO: 0 XX 2027-03-01 0830 W1AW 001 K2BO 004
      QSO: 0 XX 2027-03-01 0841 W1AW 002 N3CY 017
      END-OF-LOG:

      """

    before = ann.send(Server.logs.mine(1))
    choose(tab, download.body)
    tab.click(each("Add to my log", "Replace my log"))
    expect counts(tab) == "0 new, 3 already there, 0 left out"
    expect tab.is_visible("Confirming adds nothing, and removes nothing.")
    tab.click("Confirm")
    expect ann.send(Server.logs.mine(1)) == before

    ann.send(Server.logs.delete(1, Seen.of(before[1])))
    choose(tab, download.body)
    expect counts(tab) == "1 new, 2 already there, 0 left out"
  })
}

test "an empty log can be downloaded, but that file can't be uploaded" {
  play(() => {
    (_, tab) = anns_desk()
    tab.click("Download my log")
    [download] = tab.downloads() else panic("there isn't just one")
    expect download.text() == "START-OF-LOG: 3.0\nCALLSIGN: W1AW\nEND-OF-LOG:\n"
    choose(tab, download.body)
    expect counts(tab) == "0 new, 0 already there, 0 left out" and tab.is_disabled("Confirm")
    expect alerts(tab)
      == ["This can't be uploaded. None of the file's contacts is new or already in your log."]
  })
}

test "the most contacts that a file can hold are all counted, and listed a page at a time" {
  set_time_limit(2m)
  play(() => {
    (_, tab) = anns_desk(at: "10:30", others: bo_and_cy)
    choose(tab, "START-OF-LOG:\n" + "QSO:\n".repeat(399_997))
    expect counts(tab) == "0 new, 0 already there, 399,997 left out"
    expect rows_shown(tab, ".left-out") == List.filled_by(25, i => "{i + 2} It can't be read.")
    expect tab.is_visible("1–25 of 399,997")
  })
}

// ## Moving a file's times

fn move_times(tab: BrowserTab, minutes: Str, direction: Str) {
  tab.type("Move its times", minutes)
  tab.type("Earlier or later", direction)
}

fn move_shown(tab: BrowserTab) -> Text {
  "{tab.value("Move its times")} {tab.value("Earlier or later")}"
}

test "a file whose clock was fast scores for everyone, but only if its times are moved" {
  play(() => {
    ann = ann_entered(at: "10:30")
    entered("bo", 1, "K2BO").send(logging(1, "08:00", "W1AW", 4, 1))
    entered("cy", 1, "N3CY").send(logging(1, "08:41", "W1AW", 17, 2))
    tab = ann.open_tab("/contests/1")
    choose(tab, fast_clock_file)
    expect move_shown(tab) == "0 earlier" and counts(tab) == "2 new, 0 already there, 1 left out"
    expect rows_shown(tab, ".left-out") == ["4 10:07 on Mar 1, 2027 {is_outside}"]
    expect tab.is_visible("Confirming adds 2 entries, and removes nothing.")

    is_moved = each(true, false)
    if is_moved {
      move_times(tab, "7", "earlier")
      expect counts(tab) == "3 new, 0 already there, 0 left out"
      expect rows_shown(tab, ".new")
        == ["08:00 K2BO 001 004", "08:41 N3CY 002 017", "10:00 K9ZZ Unknown station 003 009"]
      expect tab.is_visible(
        "Times are moved 7 minutes earlier. Confirming adds 3 entries, and removes nothing."
      )
    }

    tab.click("Confirm")
    manager().send(closing_of(1))
    if is_moved {
      expect log_of(ann, 1) == moved_log and scores(1) == ["W1AW 2", "K2BO 1", "N3CY 1"]
    } else {
      expect scores(1) == ["K2BO 0", "N3CY 0", "W1AW 0"]
    }
  })
}

test "the preview follows the move as it's changed, and Enter doesn't confirm" {
  play(() => {
    (ann, tab) = anns_desk()
    choose(tab, fast_clock_file)
    move_times(tab, "1", "later")
    expect tab.has_text(css(".upload [role=status]"), "Times are moved 1 minute later.")
    move_times(tab, "8", "earlier")
    expect rows_shown(tab, ".left-out")[0] == "2 07:59 on Mar 1, 2027 {is_outside}"
    move_times(tab, "17", "later")
    tab.press_in("Move its times", "enter")
    expect counts(tab) == "2 new, 0 already there, 1 left out" and log_of(ann, 1) == []
    expect move_shown(tab) == "17 later"

    move_times(tab, "18", "later")
    expect rows_shown(tab, ".left-out") == [
      "3 09:06 on Mar 1, 2027 hasn't come yet. It's 09:00 UTC now.",
      "4 10:25 on Mar 1, 2027 {is_outside}",
    ]

    tab.click("Confirm")
    expect log_of(ann, 1) == ["08:25 K2BO 1 4"]
  })
}

test "an ADIF file on local time is moved to UTC, whatever the device's zone" {
  play(() => {
    ann = ann_entered(last_night)
    tab = open_blank_tab()
    tab.set_time_zone("Asia/Tokyo")
    tab.visit("/contests/1")
    sign_in_by_form(tab, "ann", "a-password")
    choose(tab, local_time_file)
    why = "on Feb 28, 2027 is outside the contest, Feb 28, 2027 · 23:30–01:30 UTC."
    expect rows_shown(tab, ".left-out") == ["1 18:59 {why}", "2 19:05 {why}"]
    expect tab.is_disabled("Confirm")
    move_times(tab, "300", "later")
    tab.click("Confirm")
    expect log_of(ann, 1) == ["00:05 N3CY 2 17", "23:59 K2BO 1 4"]
    expect ann.send(Server.logs.mine(1)).map(it => it.entry.at - last_night.starts) == [35m, 29m]
  })
}

test "only the file's times are moved, whether it's added or replaces the log" {
  play(() => {
    (ann, tab) = anns_desk(at: "10:30", others: bo_and_cy)
    ann.send(logging(1, "0800", "K2BO", 1, 4))
    ann.send(logging(1, "0900", "K4DI", 5, 2))
    choose(tab, fast_clock_file)
    move_times(tab, "7", "earlier")
    expect counts(tab) == "2 new, 1 already there, 0 left out"
    if each(false, true) {
      tab.click("Confirm")
      expect log_of(ann, 1) == [moved_log[0], "09:00 K4DI 5 2", moved_log[1], moved_log[2]]
      return
    }

    tab.click("Replace my log")
    expect rows_shown(tab, ".removed") == ["09:00 K4DI Unknown station 005 002"]
    tab.click("Confirm")
    expect log_of(ann, 1) == moved_log
  })
}

// Each row has a callsign, both numbers, and the times in the log and in the file.
fn refused_for(tab: BrowserTab) -> List<Text> {
  expect tab.is_disabled("Confirm")
    and tab.has_text(
      css(".upload [role=alert]"),
      "Either time may be the wrong one, so move the file's times, correct the entries or replace your log.",
    )
  rows_shown(tab, ".mistimed")
}

test "adding a file again with another move is refused, and replacing puts its times right" {
  play(() => {
    (ann, tab) = anns_desk(at: "10:30", others: bo_and_cy)
    choose(tab, fast_clock_file)
    tab.click("Confirm")
    expect log_of(ann, 1) == ["08:48 N3CY 2 17", "08:07 K2BO 1 4"]
    choose(tab, fast_clock_file)
    expect alerts(tab) == []
    move_times(tab, "7", "earlier")
    expect counts(tab) == "3 new, 0 already there, 0 left out"
    expect refused_for(tab)
      == ["K2BO sent 001, heard 004 08:07 08:00", "N3CY sent 002, heard 017 08:48 08:41"]
    tab.click("Replace my log")
    expect alerts(tab) == [] and not tab.is_visible(css(".mistimed"))
    tab.click("Confirm")
    expect log_of(ann, 1) == moved_log

    // The next time, she forgets the move at first.
    choose(tab, fast_clock_file)
    expect refused_for(tab)
      == ["K2BO sent 001, heard 004 08:00 08:07", "N3CY sent 002, heard 017 08:41 08:48"]
    move_times(tab, "7", "earlier")
    expect counts(tab) == "0 new, 3 already there, 0 left out" and alerts(tab) == []
    tab.click("Confirm")
    expect log_of(ann, 1) == moved_log
  })
}

test "a typed entry that's a minute off stops an addition, until it's corrected" {
  play(() => {
    (ann, tab) = anns_desk(at: "10:30", others: bo_and_cy)
    ann.send(logging(1, "0801", "K2BO", 1, 4))
    choose(tab, fast_clock_file)
    move_times(tab, "7", "earlier")
    expect refused_for(tab) == ["K2BO sent 001, heard 004 08:01 08:00"]
    tab.click("Cancel")
    wait(15s)
    tab.click("Correct K2BO at 08:01")
    tab.type("Time in UTC", "0800")
    tab.click("Save")

    choose(tab, fast_clock_file)
    move_times(tab, "7", "earlier")
    expect counts(tab) == "2 new, 1 already there, 0 left out"
    tab.click("Confirm")
    expect log_of(ann, 1) == moved_log
  })
}

test "an entry with another number is another contact, and doesn't stop an addition" {
  play(() => {
    (ann, tab) = anns_desk(at: "10:30", others: bo_and_cy)
    ann.send(logging(1, "0801", "K2BO", 1, 14))
    choose(tab, fast_clock_file)
    move_times(tab, "7", "earlier")
    tab.click("Confirm")
    expect log_of(ann, 1) == [moved_log[0], moved_log[1], "08:01 K2BO 1 14", moved_log[2]]
  })
}

test "an entry that a contact stands for stops nothing, and a moved download can only replace" {
  play(() => {
    (ann, tab) = anns_desk(at: "10:30", others: bo_and_cy)
    ann.send(logging(1, "0830", "K2BO", 1, 4))
    choose(tab, cabrillo_of(["0830 W1AW 1 K2BO 4", "0850 W1AW 1 K2BO 4"]))
    expect counts(tab) == "1 new, 1 already there, 0 left out"
    tab.click("Confirm")
    expect log_of(ann, 1) == ["08:50 K2BO 1 4", "08:30 K2BO 1 4"]

    tab.click("Download my log")
    choose(tab, tab.downloads()[0].body)
    move_times(tab, "20", "later")
    expect counts(tab) == "1 new, 1 already there, 0 left out"
    expect refused_for(tab) == ["K2BO sent 001, heard 004 08:30 09:10"]
    tab.click("Replace my log")
    tab.click("Confirm")
    expect log_of(ann, 1) == ["09:10 K2BO 1 4", "08:50 K2BO 1 4"]
  })
}

// This is one of the limits in README.md.
test "a contact that was made under another callsign can stand for an entry, once it's moved" {
  play(() => {
    (ann, tab) = anns_desk(at: "10:30", others: bo_and_cy)
    file = cabrillo_of(["0830 W1AW 1 K2BO 4", "0823 W1AW/P 1 K2BO 4"])
    choose(tab, file)
    expect counts(tab) == "1 new, 0 already there, 1 left out"
    tab.click("Confirm")
    expect log_of(ann, 1) == ["08:30 K2BO 1 4"]

    choose(tab, file)
    move_times(tab, "7", "later")
    expect counts(tab) == "1 new, 1 already there, 0 left out"
    tab.click("Confirm")
    expect log_of(ann, 1) == ["08:37 K2BO 1 4", "08:30 K2BO 1 4"]
  })
}

test "a log that was typed by a wrong clock is put right by replacing it with its download" {
  play(() => {
    (ann, tab) = anns_desk(at: "10:30", others: bo_and_cy)
    ann.send(logging(1, "0807", "K2BO", 1, 4))
    tab.click("Download my log")
    choose(tab, tab.downloads()[0].body)
    move_times(tab, "7", "earlier")
    tab.click("Replace my log")
    tab.click("Confirm")
    expect log_of(ann, 1) == ["08:00 K2BO 1 4"]
  })
}

test "a fresh preview keeps the move" {
  play(() => {
    (ann, tab) = anns_desk(at: "10:30", others: bo_and_cy)
    choose(tab, fast_clock_file)
    move_times(tab, "7", "earlier")
    ann.send(logging(1, "0930", "K4DI", 5, 2))
    tab.click("Confirm")
    expect log_of(ann, 1) == ["09:30 K4DI 5 2"] and alerts(tab) == [Text(outdated)]
    expect move_shown(tab) == "7 earlier"
    tab.click("Confirm")
    expect log_of(ann, 1) == [moved_log[0], "09:30 K4DI 5 2", moved_log[1], moved_log[2]]
  })
}

test "each upload starts unmoved, and the move can't change while one is on its way" {
  play(() => {
    tab = ann_entered(at: "10:30").open_tab("/")
    tab.click("Morning Sprint")
    choose(tab, fast_clock_file)
    move_times(tab, each("0", "7"), each("earlier", "later"))
    interrupt(tab, each(Interruption.all))
    expect not tab.is_visible(css("#notices *"))
    choose(tab, fast_clock_file)
    wait(2s)
    expect move_shown(tab) == "0 earlier" and not tab.is_disabled("Move its times")
    expect tab.is_visible("Confirming adds 2 entries, and removes nothing.")
    tab.set_network(:offline)
    tab.click("Confirm")
    expect tab.is_disabled("Move its times") and tab.is_disabled("Earlier or later")
  })
}

test "only a whole number of minutes up to a day's can be confirmed, and blank is 0" {
  play(() => {
    (_, tab) = anns_desk(at: "10:30", others: bo_and_cy)
    choose(tab, fast_clock_file)
    at_zero = tab.texts(css(".lists, .upload [role=status]"))
    for wrong in ["1441", "1.5", "-7"] {
      move_times(tab, wrong, "earlier")
      expect alerts(tab)
        == ["This can't be uploaded. The minutes have to be a whole number from 0 to 1440."]
      expect tab.is_disabled("Confirm") and counts(tab) == "no preview"
      expect tab.attribute("Move its times", "aria-invalid") == "true"
    }

    move_times(tab, "", "later")
    expect tab.texts(css(".lists, .upload [role=status]")) == at_zero
    expect not tab.is_disabled("Confirm")

    move_times(tab, "1440", "later")
    expect rows_shown(tab, ".left-out") == [
      "2 08:07 on Mar 2, 2027 {is_outside}",
      "3 08:48 on Mar 2, 2027 {is_outside}",
      "4 10:07 on Mar 2, 2027 {is_outside}",
    ]

    expect alerts(tab)[0]
      .starts_with("Times are moved 1,440 minutes later. This can't be uploaded.")
  })
}

test "a time at either end of the calendar can be moved, and is still left out" {
  play(() => {
    (_, tab) = anns_desk(at: "10:30", others: bo_and_cy)
    lines =
      ["0000-01-01", "1970-01-01", "9999-12-31"].map(day => "QSO: 0 XX {day} 0830 W1AW 1 K2BO 4")
    choose(tab, "START-OF-LOG:\n" + lines.join("\n"))
    for (direction, day) in [("earlier", "Dec 31, 1969"), ("later", "Jan 2, 1970")] {
      move_times(tab, "1440", direction)
      expect counts(tab) == "0 new, 0 already there, 3 left out"
      expect rows_shown(tab, ".left-out")[1] == "3 08:30 on {day} {is_outside}"
    }
  })
}

test "a list that a move has shortened shows its rows, though a later page was open" {
  play(() => {
    (_, tab) = anns_desk(at: "10:30", others: bo_and_cy)
    choose(tab, cabrillo_of(List.filled_by(30, i => "10{i + 10} W1AW 1 K{i}A 4")))
    tab.click("Next page")
    move_times(tab, "38", "earlier")
    expect rows_shown(tab, ".left-out") == ["31 10:01 on Mar 1, 2027 {is_outside}"]
  })
}

test "the most contacts that a file can give times for are all moved" {
  set_time_limit(2m)
  play(() => {
    (_, tab) = anns_desk(at: "10:30", others: bo_and_cy)
    choose(tab, "START-OF-LOG:\n" + "QSO:0 X 2027-03-01 759 W1AW 1 K2B 4\n".repeat(55_555))
    expect counts(tab) == "0 new, 0 already there, 55,555 left out"
    move_times(tab, "1", "later")
    expect counts(tab) == "55,555 new, 0 already there, 0 left out"
    expect rows_shown(tab, ".new")[0] == "08:00 K2B Unknown station 001 004"
    expect tab.is_disabled("Confirm")
  })
}

test "a full log that the largest file has at other times is refused, and listed a page at a time" {
  set_time_limit(2m)
  play(() => {
    (ann, tab) = anns_desk(at: "10:30", others: bo_and_cy)
    log = List.filled_by(1_000, i => "0830 W1AW 1 K{i % 50}B 4")
    ann.send(uploading(ann, 1, cabrillo_of(log), :add))
    lines = List.filled_by(54_000, i => "QSO:0 X 2027-03-01 830 W1AW 1 K{i % 50}B 4\n")
    choose(tab, "START-OF-LOG:\n" + lines.join(""))
    move_times(tab, "1", "later")
    expect refused_for(tab) == List.filled_by(25, i => "K{i}B sent 001, heard 004 08:30 08:31")
    expect tab.is_visible("1–25 of 1,000")
  })
}
