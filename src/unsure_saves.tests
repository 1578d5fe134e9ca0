// A contact is logged once, even when the page can't tell whether a press was saved.
import calls { Edit, Seen }
import test_server { NetworkMode, every_time }
import test_tabs { BrowserTab, css }
import server/scenarios { TestClient, wait }
import ../share/entry { TypedEntry }
import ./logs
import ./main { play }
import ./testing/club { log_of }
import ./testing/desk {
  anns_desk, bo_and_cy, field, fill_in, log_by_form, reconnect_and_press, rows_shown, time_box,
}

with scenarios, test_tabs

test "a contact is logged once, whatever the network does" {
  play(() => {
    (_, tab) = anns_desk(others: bo_and_cy)
    tab.set_network(each(:lost_request(1), :lost_reply(1), :repeat(5s)))
    log_by_form(tab, "K2BO", "4", time: "0830")
    wait(45s)
    expect rows_shown(tab, ".log") == ["08:30 K2BO 001 004"] and tab.value(field("Callsign")) == ""
  })
}

fn log_with_no_reply(tab: BrowserTab) {
  tab.set_network(:lost_reply(every_time))
  log_by_form(tab, "K2BO", "4")
  wait(70s)
  expect tab.is_visible("This may or may not have been saved. Please check.")
}

fn press_until_logged(tab: BrowserTab) {
  tab.set_network(:ok)
  for _ in 0..3 {
    wait(5s)
    if tab.value(field("Callsign")) != "" { tab.click("Log it") }
  }

  expect tab.is_visible("Logged K2BO.")
}

test "a contact whose replies are all lost is logged once, though it's pressed again" {
  play(() => {
    (ann, tab) = anns_desk()
    log_with_no_reply(tab)
    press_until_logged(tab)
    expect log_of(ann, 1) == ["09:00 K2BO 1 4"]
  })
}

test "a contact that was saved with no reply and then deleted is logged by the next press" {
  set_time_limit(2m)
  play(() => {
    (ann, tab) = anns_desk()
    log_with_no_reply(tab)
    tab.set_network(:ok)
    wait(50s)
    if each(true, false) {
      tab.click("Delete K2BO at 09:00")
      tab.click("Delete")
      expect log_of(ann, 1) == []
    }

    tab.click("Log it")
    expect tab.is_visible("Logged K2BO.") and log_of(ann, 1) == ["09:00 K2BO 1 4"]
  })
}

test "one contact is one entry, as last typed, whichever tries were saved and whatever is retyped" {
  set_time_limit(2m)
  (label, text, expected) = each(
    ("Heard", "4", "09:00 K2BO 1 4"),
    ("Heard", "14", "09:00 K2BO 1 14"),
    ("Sent", "7", "09:00 K2BO 7 4"),
    ("Time (UTC)", "0858", "08:58 K2BO 1 4"),
  )
  play(() => {
    (ann, tab) = anns_desk()
    tab.set_network(each(NetworkMode.lost_reply(every_time), :lost_request(every_time)))
    log_by_form(tab, "K2BO", "4")
    wait(70s)
    tab.type(field(label), text)
    if each(false, true) {
      tab.click("Log it")
      wait(70s)
    }

    press_until_logged(tab)
    expect log_of(ann, 1) == [Text(expected)]
  })
}

type Loss = reply | request
type Meanwhile = nothing_done | deleted | time_corrected | number_corrected | call_corrected
type UnsureTry { loss: Loss, meanwhile: Meanwhile, is_retyped: Bool }
type UnsureTries = List<UnsureTry> where 1 <= it.size <= 3

// She does this on her phone, to the contact's entry if there is one.
fn change_entry(ann: TestClient, meanwhile: Meanwhile) {
  logged = ann.send(Server.logs.mine(1)).first_where(it => it.entry.worked == "K2BO") else return
  typed = logged.entry.typed()
  corrected = match meanwhile {
    :nothing_done => return
    :deleted => return ann.send(Server.logs.delete(1, Seen.of(logged)))
    :time_corrected => TypedEntry { ..typed, time: "08:55" }
    :number_corrected => TypedEntry { ..typed, heard: 99 }
    :call_corrected => TypedEntry { ..typed, call: "K2BQ" }
  }

  _ = ann.send(Server.logs.correct(1, logged.number, Edit.of(typed, corrected)))
}

fn expect_logged_once_after(tries: [UnsureTry]) {
  (ann, tab) = anns_desk()
  var heard = 4
  fill_in(tab, ["K2BO", "1", "4", ""])
  for UnsureTry { loss, meanwhile, is_retyped } in tries {
    lost: NetworkMode = if loss is :reply {
      :lost_reply(every_time)
    } else {
      :lost_request(every_time)
    }

    tab.set_network(lost, optional: true)
    tab.click("Log it")
    wait(70s)
    expect tab.value(field("Callsign")) == "K2BO"
    change_entry(ann, meanwhile)
    wait(15s)
    if is_retyped {
      heard += 1
      tab.type(field("Heard"), "{heard}")
    }
  }

  press_until_logged(tab)
  expect log_of(ann, 1).filter(it => it.contains("K2BO")) == ["09:00 K2BO 1 {heard}"]
}

test "once the form says that a contact is logged, the log has it once, as the form had it" (
  tries: UnsureTries,
) {
  set_time_limit(5m)
  play(() => expect_logged_once_after(tries))
}

test "a contact is still one entry after its first entry is given another callsign" {
  set_time_limit(2m)
  renamed = UnsureTry { loss: :reply, meanwhile: :call_corrected, is_retyped: true }
  unsure = UnsureTry { loss: :reply, meanwhile: :nothing_done, is_retyped: true }
  play(() => expect_logged_once_after([renamed, unsure, unsure]))
}

test "a correction isn't undone by the next press, which says that it didn't log the contact" {
  set_time_limit(2m)
  play(() => {
    (ann, tab) = anns_desk()
    log_with_no_reply(tab)
    tab.set_network(:ok)
    change_entry(ann, :time_corrected)
    wait(15s)
    tab.click("Log it")
    expect tab.has_text(css(".entry-form .form-error"), "This isn't logged as it's typed here")
    expect tab.value(field("Callsign")) == "K2BO" and log_of(ann, 1) == ["08:55 K2BO 1 4"]
    wait(1s)
    tab.click("Log it")
    expect tab.is_visible("Logged K2BO.") and log_of(ann, 1) == ["09:00 K2BO 1 4"]
  })
}

test "Escape keeps a correction that the form has asked about, and starts the next contact" {
  set_time_limit(2m)
  play(() => {
    (ann, tab) = anns_desk()
    log_with_no_reply(tab)
    change_entry(ann, :time_corrected)
    tab.set_network(:ok)
    wait(15s)
    tab.click("Log it")
    expect tab.has_text(css(".entry-form .form-error"), "This isn't logged as it's typed here")
    tab.press("escape")
    expect tab.value(field("Callsign")) == "" and tab.value(field("Sent")) == "002"
    expect time_box(tab) == "now" and log_of(ann, 1) == ["08:55 K2BO 1 4"]
  })
}

test "a contact that's saved just before an outage is logged once" {
  set_time_limit(2m)
  play(() => {
    (ann, tab) = anns_desk()
    tab.set_network(:lost_reply(every_time))
    log_by_form(tab, "K2BO", "4")
    tab.set_network(:offline)
    expect log_of(ann, 1) == ["09:00 K2BO 1 4"] and tab.value(field("Callsign")) == "K2BO"
    wait(5m)
    reconnect_and_press(tab)
    expect log_of(ann, 1) == ["09:00 K2BO 1 4"]
  })
}
