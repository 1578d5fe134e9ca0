// The largest files and logs that can be uploaded, and the narrowest screen.
import test_tabs { css }
import server/scenarios { wait }
import ../share/contest { Details }
import ../share/samples { cabrillo_of, morning, today_at }
import ./main { play }
import ./testing/club { log_of, logging, uploading }
import ./testing/desk { anns_desk, bo_and_cy, rows_shown }
import ./testing/upload_steps { alerts, choose, counts, move_times, refused_for }

with scenarios, test_tabs

test "a file is refused if it's of neither kind, or over 2 MB, or the contest hasn't started" {
  set_time_limit(2m)
  play(() => {
    hours = Details { ..morning, starts: today_at("09:03") }
    (_, tab) = anns_desk(hours)
    largest = cabrillo_of(["0903 W1AW 1 K2BO 4"]).pad_end(2_000_000)
    for (file, why) in [
      (Text("08:30,K2BO,1,4"), "That file is neither Cabrillo nor ADIF."),
      (largest + " ", "That file is too large. The limit is 2 MB."),
      (copy largest, "The contest hasn't started yet. It runs 09:03–10:00 UTC."),
    ] {
      choose(tab, file)
      expect alerts(tab) == [Text(why)] and counts(tab) == "no preview"
      tab.click("Close")
    }

    wait(3m)
    choose(tab, largest)
    expect counts(tab) == "1 new, 0 already there, 0 left out"
  })
}

test "too many contacts with one callsign are refused whole, unless replacing makes room" {
  play(() => {
    (ann, tab) = anns_desk(at: "10:30", others: bo_and_cy)
    lines = List.filled_by(21, i => "0830 W1AW {i + 1} K2BO 4")
    too_many =
      "This can't be uploaded. Your log would have 21 entries with K2BO, and the limit is 20."
    choose(tab, cabrillo_of(lines))
    expect alerts(tab) == [Text(too_many)] and tab.is_disabled("Confirm")
    tab.click("Cancel")

    ann.send(logging(1, "0900", "K2BO", 1, 1))
    choose(tab, cabrillo_of(lines[..20]))
    expect alerts(tab) == [Text(too_many)] and tab.is_disabled("Confirm")
    tab.click("Replace my log")
    tab.click("Confirm")
    expect log_of(ann, 1).size == 20
  })
}

test "a thousand contacts go into an empty log, in either format" {
  set_time_limit(2m)
  play(() => {
    (ann, tab) = anns_desk(at: "10:30", others: bo_and_cy)
    as_cabrillo = cabrillo_of(List.filled_by(1_000, i => "0830 W1AW {i + 1} K{i % 50 + 10}A 4"))
    as_adif = List.filled_by(1_000, i => {
      sent = (i + 1).zero_pad(4)
      "<QSO_DATE:8>20270301<TIME_ON:4>0830<CALL:4>K{i % 50 + 10}A<STX:4>{sent}<SRX:1>4<EOR>"
    })

    choose(tab, each(as_cabrillo, as_adif.join("\n")))
    expect counts(tab) == "1,000 new, 0 already there, 0 left out"
    tab.click("Confirm")
    expect log_of(ann, 1).reversed()
      == List.filled_by(1_000, i => "08:30 K{i % 50 + 10}A {i + 1} 4")
  })
}

test "the most contacts that a file can hold are all counted, and listed a page at a time" {
  set_time_limit(2m)
  play(() => {
    (_, tab) = anns_desk(at: "10:30", others: bo_and_cy)
    choose(tab, "START-OF-LOG:\n" + "QSO:\n".repeat(399_997))
    expect counts(tab) == "0 new, 0 already there, 399,997 left out"
    expect rows_shown(tab, ".left-out") == List.filled_by(25, i => "{i + 2} It can't be read.")
    expect tab.is_visible("1–25 of 399,997")
  })
}

test "the most contacts that a file can give times for are all moved" {
  set_time_limit(2m)
  play(() => {
    (_, tab) = anns_desk(at: "10:30", others: bo_and_cy)
    choose(tab, "START-OF-LOG:\n" + "QSO:0 X 2027-03-01 759 W1AW 1 K2B 4\n".repeat(55_555))
    expect counts(tab) == "0 new, 0 already there, 55,555 left out"
    move_times(tab, "1", "later")
    expect counts(tab) == "55,555 new, 0 already there, 0 left out"
    expect rows_shown(tab, ".new")[0] == "08:00 K2B Unknown station 001 004"
    expect tab.is_disabled("Confirm")
  })
}

test "a full log that the largest file has at other times is refused, and listed a page at a time" {
  set_time_limit(2m)
  play(() => {
    (ann, tab) = anns_desk(at: "10:30", others: bo_and_cy)
    log = List.filled_by(1_000, i => "0830 W1AW 1 K{i % 50}B 4")
    ann.send(uploading(ann, 1, cabrillo_of(log), :add))
    lines = List.filled_by(54_000, i => "QSO:0 X 2027-03-01 830 W1AW 1 K{i % 50}B 4\n")
    choose(tab, "START-OF-LOG:\n" + lines.join(""))
    move_times(tab, "1", "later")
    expect refused_for(tab) == List.filled_by(25, i => "K{i}B sent 001, heard 004 08:30 08:31")
    expect tab.is_visible("1–25 of 1,000")
  })
}

test "on a phone, the widest preview fits, and its buttons stay in view" {
  set_time_limit(2m)
  play(() => {
    (ann, tab) = anns_desk(at: "10:30", others: bo_and_cy)
    ann.send(logging(1, "0900", "VP2E/W3WW/MM", 9999, 9999))
    tab.resize(360, 640)
    wide = List.filled_by(30, i => "0830 W1AW 9999 VP2E/W{i + 10}W/MM 9999")
    choose(tab, cabrillo_of(wide + ["0830 {"W".repeat(99)} 1 K2BO 4"]))
    tab.click("Replace my log")
    expect counts(tab) == "30 new, 0 already there, 1 left out"
    expect not tab.overflows_horizontally(css("html, .upload, .lists, .lists > div > *"))
    button = tab.bounding_box("Confirm")
    expect button.y + button.height <= 640.0

    move_times(tab, "1440", "earlier")
    expect not tab.overflows_horizontally(
      css("html, .upload, .lists > div > *, .move, .move input")
    )
    expect tab.bounding_box(css(".move")).height < 48.0
    disabled_button = tab.bounding_box("Confirm")
    expect disabled_button.y + disabled_button.height <= 640.0
  })
}

test "on a phone, the widest refusal for other times fits too" {
  set_time_limit(2m)
  play(() => {
    (ann, tab) = anns_desk(at: "10:30", others: bo_and_cy)
    ann.send(logging(1, "0900", "VP2E/W3WW/MM", 9999, 9999))
    tab.resize(360, 640)
    choose(tab, cabrillo_of(["0830 W1AW 9999 VP2E/W3WW/MM 9999"]))
    move_times(tab, "10", "earlier")
    expect refused_for(tab) == ["VP2E/W3WW/MM sent 9999, heard 9999 09:00 08:20"]
    expect not tab.overflows_horizontally(css("html, .upload, .lists, .lists > div > *"))
    button = tab.bounding_box("Confirm")
    expect button.y + button.height <= 640.0
  })
}
