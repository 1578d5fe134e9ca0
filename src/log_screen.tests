// Keeping a log through the page: its form, and correcting and deleting entries.
import calls { Seen }
import test_tabs { css, role }
import server/scenarios { wait }
import ../share/samples { morning }
import ./logs
import ./main { play }
import ./testing/club { announced, entered, logging }
import ./testing/desk { anns_desk, bo_and_cy, field, log_by_form, rows_shown }

with scenarios, test_tabs

test "an operator logs from the keyboard, and the next serial number is ready" {
  play(() => {
    (_, tab) = anns_desk(others: bo_and_cy)
    expect tab.is_visible("Your contacts will be listed here.")
      and tab.value(field("Sent")) == "001"
    tab.type(field("Callsign"), "k2bo")
    tab.press_in(field("Callsign"), "space")
    expect tab.is_focused(field("Heard"))
    tab.type(field("Heard"), "017")
    tab.press("enter")
    expect rows_shown(tab, ".log") == ["09:00 K2BO 001 017"]
    expect tab.is_focused(field("Callsign"))
      and tab.value(field("Callsign")) == ""
      and tab.value(field("Sent")) == "002"

    expect tab.is_visible("Logged K2BO.")

    tab.type(field("Callsign"), "w1")
    expect not tab.is_visible(role(:option, "W1AW"))
    tab.type(field("Callsign"), "cy")
    tab.click(role(:option, "N3CY"))
    expect tab.value(field("Callsign")) == "N3CY" and tab.is_focused(field("Heard"))
    tab.type(field("Heard"), "4")
    tab.press("space")
    expect tab.is_focused("Time (UTC)")

    // The contact falls through.
    tab.press("escape")
    expect tab.value(field("Callsign")) == "" and tab.value(field("Heard")) == ""
    expect tab.is_focused(field("Callsign")) and tab.value(field("Sent")) == "002"
  })
}

test "the form suggests one more than the highest number sent, up to 9999" {
  play(() => {
    (ann, tab) = anns_desk()
    ann.send(logging(1, "08:30", "K2BO", 7, 4))
    ann.send(logging(1, "08:40", "N3CY", 2, 4))
    wait(15s)
    expect tab.value(field("Sent")) == "008"
    ann.send(logging(1, "08:45", "K4DI", 9999, 4))
    wait(15s)
    expect tab.value(field("Sent")) == "9999"
  })
}

test "up to six callsigns are suggested for two characters, and none for a whole one" {
  play(() => {
    (_, tab) = anns_desk(others: ["K7AA", "K1AA", "K2AA", "K3AA", "K4AA", "K5AA", "K6AA"])
    for (typed, expected) in [("a", ""), ("aa", "K1AA K2AA K3AA K4AA K5AA K6AA"), ("k7aa", "")] {
      tab.type(field("Callsign"), typed)
      expect tab.texts(css("[role=option]")).join(" ") == expected
    }
  })
}

test "an operator is warned of a repeat and of a station that hasn't entered" {
  play(() => {
    (_, tab) = anns_desk(others: bo_and_cy)
    log_by_form(tab, "K2BO", "4", time: "0830")
    tab.type(field("Callsign"), "k2bo")
    expect tab.is_visible("You logged K2BO at 08:30. A station scores only once.")
    log_by_form(tab, "K2BO", "9")
    tab.type(field("Callsign"), "K2BO")
    expect tab.is_visible("You logged K2BO at 08:30. A station scores only once.")
    tab.type(field("Callsign"), "K9ZZ")
    expect tab.is_visible("No other station has entered as K9ZZ. Check the callsign.")
    log_by_form(tab, "K9ZZ", "2", time: "8:45")

    expect rows_shown(tab, ".log")
      == ["09:00 K2BO 002 009 Repeat", "08:45 K9ZZ 003 002 Unknown station", "08:30 K2BO 001 004"]
    expect tab.is_visible("3 entries with 2 stations") and tab.value(field("Sent")) == "004"
    expect tab.texts(css(".roster li:has(.success) .call")) == ["K2BO"]
  })
}

test "a mistake in an entry is explained, and what was typed stays" {
  play(() => {
    (_, tab) = anns_desk(others: bo_and_cy)
    for (call, heard, time, reason) in [
      ("bo", "4", "", "Enter a callsign, such as W1AW."),
      ("W1AW", "4", "", "That's your own callsign."),
      ("K2BO", "0", "", "Enter a number from 1 to 9999."),
      ("K2BO", "4", "9am", "Enter a time in UTC, such as 19:32."),
      ("K2BO", "4", "2100", "Enter a time within the contest, 08:00–10:00 UTC."),
    ] {
      log_by_form(tab, call, heard, time: time)
      expect tab.is_visible(reason) and tab.value(field("Callsign")) == call
    }

    expect tab.is_visible("0 entries with 0 stations")
  })
}

test "an operator corrects one entry and deletes another" {
  play(() => {
    (_, tab) = anns_desk(others: bo_and_cy)
    log_by_form(tab, "K2BO", "4", time: "0830")
    log_by_form(tab, "N3CY", "6", time: "0840")
    tab.click("Correct K2BO at 08:30")
    tab.type("Number heard", "14")
    tab.type("Time in UTC", "0731")
    tab.click("Save")
    expect tab.has_text(css("dialog"), "Enter a time within the contest")
    tab.type("Time in UTC", "0831")
    tab.click("Save")
    tab.click("Delete N3CY at 08:40")
    tab.click("Delete")
    expect rows_shown(tab, ".log") == ["08:31 K2BO 001 014"]
  })
}

test "the form stops saying that a contact is logged once its entry is deleted" {
  play(() => {
    (_, tab) = anns_desk()
    log_by_form(tab, "K2BO", "4")
    expect tab.is_visible("Logged K2BO.")
    tab.click("Delete K2BO at 09:00")
    tab.click("Delete")
    expect not tab.is_visible("Logged K2BO.")
  })
}

test "a correction whose time is blank is refused, and doesn't move the contact" {
  play(() => {
    (_, tab) = anns_desk(others: bo_and_cy)
    log_by_form(tab, "K2BO", "4", time: "0830")
    tab.click("Correct K2BO at 08:30")
    tab.type("Time in UTC", " ")
    tab.click("Save")
    expect rows_shown(tab, ".log") == ["08:30 K2BO 001 004"]
    expect tab.has_text(css("dialog"), "Enter a time in UTC, such as 19:32.")
  })
}

test "a correction to an entry that's been deleted elsewhere doesn't pass to the next one" {
  play(() => {
    id = announced(morning)
    ann = entered("ann", id, "W1AW")
    ann.send(logging(id, "08:30", "K2BO", 1, 4))
    tab = ann.open_tab("/contests/{id}")
    tab.click("Correct K2BO at 08:30")
    tab.type("Number heard", "14")

    // She does this on her phone.
    ann.send(Server.logs.delete(id, Seen.of(ann.send(Server.logs.mine(id))[0])))
    wait(each(0s, 15s))
    ann.send(logging(id, "09:00", "N3CY", 1, 4))
    wait(15s)
    expect not tab.is_visible("Save")
    expect rows_shown(tab, ".log") == ["09:00 N3CY 001 004 Unknown station"]
  })
}
