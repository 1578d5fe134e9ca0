import test_tabs { css, open_blank_tab }
import server/scenarios { becomes_true, wait }
import ../share/samples { sprint, today_at }
import ./account { joined, sign_in_by_form }
import ./contests
import ./main { play }
import ./testing/club { announced, manager }

with scenarios

test "a manager announces a contest in their own time zone, and operators see it in UTC"
    with test_tabs {
  play(() => {
    tab = open_blank_tab()
    tab.set_time_zone("America/New_York")
    tab.visit("/")
    sign_in_by_form(tab, "admin", "a-password")
    tab.click("Announce a contest")
    tab.type("Title", "Evening Sprint")
    tab.type("Starts", "2027-03-01T18:30")
    tab.type("Ends", "2027-03-01T18:00")
    tab.click("Announce")
    expect tab.has_text(css("form"), "A contest has to end after it starts, and within 24 hours.")

    tab.type("Ends", "2027-03-01T20:00")
    expect tab.has_text(css("form"), "The logs will run from 23:30 to 01:00 UTC.")
    tab.click("Announce")
    expect tab.address() == "/contests/1"
      and tab.has_text(css(".briefing"), "at most 3 minutes apart")
    expect tab.is_visible("Mar 1, 2027 · 23:30–01:00 UTC")
    tab.click("Contests")
    expect tab.has_text(css(".contest-cards"), "Starts Mar 1, 2027, 6:30")
  })
}

test "open contests are listed soonest first, and their badges follow the clock" with test_tabs {
  play(() => {
    _ = announced(Details { title: "Later", starts: today_at("09:05"), ends: today_at("09:10") })
    tab = joined("ann").open_tab("/")
    _ = announced(sprint)
    expect becomes_true(15s, () => tab.is_visible("Mar 1, 2027 · 07:00–08:30 UTC"))
    expect not tab.is_visible("Announce a contest")
    expect tab.texts(css(".contest-cards h2")) == ["Monday Sprint", "Later"]
    expect tab.texts(css(".phase")) == ["Logs due", "Coming up"]
    wait(6m)
    expect tab.texts(css(".phase")) == ["Logs due", "On the air"]
    expect tab.texts(css(".utc-clock")) == ["09:06 UTC"]
  })
}

test "a manager edits a contest, and then deletes it" with test_tabs {
  play(() => {
    tab = manager().open_tab("/contests/{announced()}")
    tab.click("Edit contest")
    tab.type("Minutes that two logs may differ by", "5")
    tab.type("Notes for operators", "146.55 FM")
    tab.click("Save")
    expect tab.is_visible("146.55 FM") and tab.has_text(css(".briefing"), "at most 5 minutes apart")

    tab.click("Edit contest")
    tab.click("Delete contest")
    tab.click("Delete")
    expect tab.is_visible("No contest is coming up.")
    expect announced() == 2
  })
}

test "a contest isn't edited or deleted from a screen that's out of date" {
  play(() => {
    (meg, id) = (manager(), announced())
    seen = meg.send(Server.contests.one(id))
    _ = meg.send(Server.manage.update(id, Edit.of(sprint, Details { ..sprint, tolerance: 5 })))
    late_edit = Edit.of(sprint, Details { ..sprint, title: "Sprint" })
    expect meg.send(Server.manage.update(id, late_edit)) fails e and e.code == "changed_elsewhere"
    expect meg.send(Server.manage.delete(Seen.of(seen))) fails e and e.code == "changed_elsewhere"
  })
}

test "an operator can't announce, edit or delete a contest" {
  play(() => {
    (ann, id) = (joined("ann"), announced())
    seen = Seen.of(ann.send(Server.contests.one(id)))
    expect ann.send(Server.manage.announce(sprint)) fails e and e.kind is :forbidden
    expect ann.send(Server.manage.update(id, Edit.of(sprint, sprint))) fails e
      and e.kind is :forbidden
    expect ann.send(Server.manage.delete(seen)) fails e and e.kind is :forbidden
  })
}
