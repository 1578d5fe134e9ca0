// A contact gets the minute of its first press of "Log it", and the time box shows that minute.
import clock { FakeClock }
import test_server { NetworkMode, every_time }
import test_tabs { css }
import server/scenarios { move_clock, wait }
import ../share/samples { morning }
import ../share/utc
import ./logs
import ./main { play }
import ./testing/club {
  ann_entered, announced, closing_of, entered, log_of, logging, manager, scores,
}
import ./testing/desk { anns_desk, field, fill_in, log_by_form, reconnect_and_press, time_box }

with scenarios, test_tabs

const try_again = "The server can't be reached. Please try again."

test "a contact that's sent again keeps the time of its first press, and scores" {
  set_time_limit(2m)
  play(() => {
    id = announced(morning)
    entered("bo", id, "K2BO").send(logging(id, "09:00", "W1AW", 4, 1))
    ann = entered("ann", id, "W1AW")
    tab = ann.open_tab("/contests/{id}")
    tab.set_network(:offline)
    log_by_form(tab, "K2BO", "4")
    wait(2m)
    expect tab.is_visible(try_again)
    tab.click("Log it")
    wait(3m)
    expect tab.is_visible(try_again)

    tab.set_network(:ok)
    tab.click("Log it")
    expect log_of(ann, id) == ["09:00 K2BO 1 4"]
    manager().send(closing_of(id))
    expect scores(id) == ["K2BO 1", "W1AW 1"]
  })
}

// The page goes on trying by itself through the shorter trouble, into the next minute.
test "a contact has the minute of its first press, whatever holds it up and for how long" {
  set_time_limit(2m)
  play(() => {
    (ann, tab) = anns_desk()
    wait(55s)
    tab.set_network(
      each(NetworkMode.offline, :lost_request(every_time), :lost_reply(1), :late_request(30s))
    )
    log_by_form(tab, "K2BO", "4")
    if each(false, true) { tab.set_network(:offline) }
    wait(each(10s, 80s))
    reconnect_and_press(tab)
    wait(10s)  // for the late request to arrive too
    expect log_of(ann, 1) == ["09:00 K2BO 1 4"]
  })
}

// A scene puts its device's clock right at the first wait, as a phone might by itself.
test "a device's clock makes no difference, even if it's put right between two presses" {
  set_time_limit(2m)
  error = each(7m, -7m)
  play(() => {
    ann = ann_entered()
    with Clock = FakeClock { ms: (Clock.now() + error).ms() } {
      tab = ann.open_tab("/contests/1")
      tab.set_network(:offline)
      log_by_form(tab, "K2BO", "4")
      expect tab.texts(css(".utc-clock")) == ["09:00 UTC"]
      wait(5m)
      reconnect_and_press(tab)
      log_by_form(tab, "N3CY", "7")
    }

    expect log_of(ann, 1) == ["09:05 N3CY 2 7", "09:00 K2BO 1 4"]
  })
}

// To a page, `move_clock` is like a sleep: the date moves on, and its steady clock doesn't.
test "a device that sleeps before a press, or between two, still gives the first one's minute" {
  set_time_limit(2m)
  (before, expected) = each((0m, "09:00 K2BO 1 4"), (20m, "09:20 K2BO 1 4"))
  play(() => {
    (ann, tab) = anns_desk()
    tab.set_network(:offline)
    move_clock(before)
    wait(1s)
    log_by_form(tab, "K2BO", "4")
    wait(40s)
    move_clock(each(0m, 10m))
    wait(30s)
    reconnect_and_press(tab)
    expect log_of(ann, 1) == [Text(expected)]
  })
}

type Retyping = other_call | call_and_back | escape | time | number

test "Escape or another callsign starts a new contact, and a typed time wins" {
  set_time_limit(2m)
  (retyping, expected) = each(
    (Retyping.other_call, "09:05 N3CY 1 4"),
    (Retyping.call_and_back, "09:05 K2BO 1 4"),
    (Retyping.escape, "09:05 K2BO 1 4"),
    (Retyping.time, "08:58 K2BO 1 4"),
    (Retyping.number, "09:00 K2BO 1 14"),
  )
  play(() => {
    (ann, tab) = anns_desk()
    tab.set_network(:offline)
    log_by_form(tab, "K2BO", "4")
    wait(5m)
    tab.set_network(:ok)
    match retyping {
      :other_call => tab.type(field("Callsign"), "N3CY")
      :call_and_back => for call in ["N3CY", "K2BO"] { tab.type(field("Callsign"), call) }
      :escape => {
        tab.press_in(field("Callsign"), "escape")
        expect tab.value(field("Heard")) == ""
        log_by_form(tab, "K2BO", "4")
      }
      :time => tab.type("Time (UTC)", "0858")
      :number => tab.type(field("Heard"), "14")
    }

    tab.click("Log it")
    expect log_of(ann, 1) == [Text(expected)]
  })
}

test "a press with nothing heard yet isn't the first, so the contact scores when it's made" {
  set_time_limit(2m)
  play(() => {
    (ann, tab) = anns_desk()
    tab.type(field("Callsign"), "K2BO")
    tab.press("enter")
    expect time_box(tab) == "now"
    wait(10m)
    expect time_box(tab) == "now"
    tab.type(field("Heard"), "4")
    tab.press("enter")
    entered("bo", 1, "K2BO").send(logging(1, "09:10", "W1AW", 4, 1))
    expect log_of(ann, 1) == ["09:10 K2BO 1 4"]
    manager().send(closing_of(1))
    expect scores(1) == ["K2BO 1", "W1AW 1"]
  })
}

test "a press that's stopped by a mistyped number is still the first, and the time box says so" {
  set_time_limit(2m)
  (time, expected) = each(("", "09:00 K2BO 1 4"), ("0910", "09:10 K2BO 1 4"))
  play(() => {
    (ann, tab) = anns_desk()
    log_by_form(tab, "K2BO", "0")
    expect time_box(tab) == "09:00"
    wait(10m)
    expect time_box(tab) == "09:00"
    tab.type(field("Heard"), "4")
    tab.type("Time (UTC)", time)
    tab.click("Log it")
    expect log_of(ann, 1) == [Text(expected)] and time_box(tab) == "now"
  })
}

test "the time box stops saying now at the first press, even if that minute isn't known yet" {
  set_time_limit(2m)
  play(() => {
    (ann, tab) = anns_desk()
    tab.set_network(:offline)
    move_clock(20m)
    wait(1s)
    log_by_form(tab, "K2BO", each("0", "4"))
    wait(2m)
    expect time_box(tab) == "--:--"
    tab.set_network(:ok)
    wait(70s)
    expect time_box(tab) == "09:20"
    tab.type(field("Heard"), "4")
    tab.click("Log it")
    expect log_of(ann, 1) == ["09:20 K2BO 1 4"]
  })
}

type Slip = none_made | no_call | no_sent | no_heard | bad_call | own_call | bad_number | bad_time

// What's typed for the callsign, the number sent, the number heard and the time.
table typed_with(slip: Slip) -> [Str] {
  :none_made  => ["K2BO", "1", "4", ""]
  :no_call    => ["", "1", "4", ""]
  :no_sent    => ["K2BO", "", "4", ""]
  :no_heard   => ["K2BO", "1", "", "0830"]
  :bad_call   => ["bo", "1", "4", ""]
  :own_call   => ["W1AW", "1", "4", ""]
  :bad_number => ["K2BO", "1", "0", ""]
  :bad_time   => ["K2BO", "1", "4", "2100"]
}

type Press { slip: Slip, is_offline: Bool }
type Presses = List<Press> where it.size <= 4

test "whatever presses came before, a contact is logged at the time that its box showed" (
  presses: Presses,
) {
  set_time_limit(3m)
  play(() => {
    (ann, tab) = anns_desk()
    for press in presses + [Press { slip: :none_made, is_offline: false }] {
      tab.set_network(if press.is_offline { :offline } else { :ok })
      typed = typed_with(press.slip)
      fill_in(tab, typed)
      before = time_box(tab)
      promised = if before == "now" {
        utc.clock(ann.send(Server.logs.time_now()))
      } else {
        copy before
      }

      tab.click("Log it")
      if tab.is_visible("Logged K2BO.") {
        expect log_of(ann, 1) == ["{promised} K2BO 1 4"]
        return
      }

      expect time_box(tab) == if typed[..3].has("") { before } else { promised }
      wait(1m)
    }

    panic("the last press had no slip")
  })
}

test "a contact from the contest's last minutes can get through after its end" {
  set_time_limit(2m)
  play(() => {
    (ann, tab) = anns_desk(at: "09:59")
    tab.set_network(:offline)
    log_by_form(tab, "K2BO", "4")
    wait(5m)
    expect time_box(tab) == "09:59"
    reconnect_and_press(tab)
    log_by_form(tab, "N3CY", "7")
    expect tab.is_visible("Enter a time within the contest, 08:00–10:00 UTC.")
    expect log_of(ann, 1) == ["09:59 K2BO 1 4"]
  })
}

test "after the contest's end, the time box asks for a time, and a contact needs one" {
  play(() => {
    (ann, tab) = anns_desk(at: "10:10")
    expect time_box(tab) == "hhmm"
    log_by_form(tab, "K2BO", "4")
    expect tab.is_visible("Enter a time within the contest, 08:00–10:00 UTC.")
    expect time_box(tab) == "10:10"
    tab.type("Time (UTC)", "0930")
    tab.click("Log it")
    expect log_of(ann, 1) == ["09:30 K2BO 1 4"]
    expect tab.is_visible("Logged K2BO.") and time_box(tab) == "hhmm"
  })
}
