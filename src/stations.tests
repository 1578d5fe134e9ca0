import calls { Seen }
import tasks
import test_tabs { css }
import server/scenarios { becomes_true, wait }
import ../share/contest { Details }
import ../share/samples { sprint, today_at }
import ./account { joined }
import ./contests
import ./main { play }
import ./manage
import ./testing/club { announced, entered, manager, taking_out }

with scenarios

fn calls_in(contest_id: Int) -> List<Text> {
  manager().send(Server.stations.roster(contest_id)).map(it => Text(it.station.call))
}

test "of several people who enter with one callsign at once, just one gets it" {
  play(() => {
    simulate(only: [], () => {
      id = announced()
      people = ["ann", "bo", "cy"].map(name => joined(name))
      spellings: List<TypedCall> = ["W1AW", "w1aw", " W1aw "]
      replies =
        tasks.map_index(3, i => people[i].post_call(Server.stations.enter(id, spellings[i])))
      expect replies.count(reply => reply.status() == 200) == 1
      expect replies.count(reply => reply.contains("Someone else has entered as W1AW.")) == 2
      expect calls_in(id) == ["W1AW"]
    })
  })
}

test "an operator has one station in a contest, whose callsign they can correct" {
  play(() => {
    (first, second) = (announced(), announced())
    ann = entered("ann", first, "W1AX")
    ann.send(Server.stations.set_finished(first, true))
    expect ann.send(Server.stations.enter(first, "W1AW")) fails e
      and e.message == "You've already entered, as W1AX."
    expect ann.send(Server.stations.correct_call(first, Edit.of("W1AX", "w1aw"))) == "W1AW"
    expect ann.send(Server.stations.correct_call(first, Edit.of("W1AX", "W1AY"))) fails e
      and e.code == "changed_elsewhere"
    expect calls_in(first) == ["W1AW"] and ann.send(Server.stations.roster(first))[0].is_finished
    expect calls_in(second) == [] and ann.send(Server.stations.usual_call()) == "W1AW"

    ann.send(Server.stations.enter(second, "W1AW/P"))
    expect ann.send(Server.stations.usual_call()) == "W1AW/P"
  })
}

test "a manager takes out a station, which frees its callsign" {
  play(() => {
    id = announced()
    (mal, ann) = (entered("mal", id, "W1AW"), joined("ann"))
    removal = taking_out(id, "W1AW", "mal")
    expect ann.send(removal) fails e and e.kind is :forbidden
    manager().send(removal)
    expect mal.send(Server.stations.set_finished(id, true)) fails e
      and e.message == "You haven't entered this contest, or your station has been withdrawn."

    // A second press, from a screen that's out of date, mustn't take out the callsign's new holder.
    ann.send(Server.stations.enter(id, "W1AW"))
    expect manager().send(removal) fails e and e.code == "changed_elsewhere"
    expect calls_in(id) == ["W1AW"]
  })
}

test "a contest that someone has entered can't be deleted, even if they've withdrawn" {
  play(() => {
    id = announced()
    ann = entered("ann", id, "W1AW")
    ann.send(Server.stations.withdraw(id))
    expect calls_in(id) == []
    expect manager().send(Server.manage.delete(Seen.of(ann.send(Server.contests.one(id))))) fails e
      and e.message == "Someone has entered this contest, so it can't be deleted."
  })
}

test "once a contest has begun with a station in it, its hours can only be made longer" {
  play(() => {
    planned = Details { ..sprint, starts: today_at("10:00"), ends: today_at("11:00") }
    moved = Details { ..sprint, starts: today_at("09:10"), ends: today_at("10:00") }
    (meg, id) = (manager(), announced(planned))
    _ = entered("ann", id, "W1AW")
    _ = meg.send(Server.manage.update(id, Edit.of(planned, moved)))

    wait(10m)
    for shorter in [
      Details { ..moved, starts: today_at("09:11") },
      Details { ..moved, ends: today_at("09:59") },
    ] {
      expect meg.send(Server.manage.update(id, Edit.of(moved, shorter))) fails e
        and e.message == "The contest has begun, so its hours can only be made longer."
    }

    _ = meg.send(Server.manage.update(id, Edit.of(moved, Details {
      ..moved,
      ends: today_at("10:30"),
    })))
  })
}

// ## Through the page

test "an operator enters, corrects their callsign, finishes and withdraws" with test_tabs {
  play(() => {
    id = announced()
    _ = entered("bo", id, "K2BO")
    tab = joined("ann").open_tab("/")
    tab.click("Monday Sprint")
    for (typed, answer) in [
      ("ann", "Enter a callsign, such as W1AW."),
      ("k2bo", "Someone else has entered as K2BO."),
      ("w1ax", "Log of W1AX"),
    ] {
      tab.type("Your callsign", typed)
      tab.click("Enter the contest")
      expect tab.has_text(css("main"), answer)
    }

    tab.click("Station options")
    tab.click("Correct my callsign")
    tab.type("Your callsign", "K2BO")
    tab.click("Save")
    expect tab.has_text(css("dialog"), "Someone else has entered as K2BO.")
    tab.type("Your callsign", "AA1W")
    tab.click("Save")
    tab.click("My log is finished")
    expect tab.texts(css(".roster .call")) == ["AA1W", "K2BO"] and tab.is_visible("2 stations")
    expect tab.texts(css(".roster small")) == ["ann · log finished", "bo"]
    expect not tab.is_visible("Take out K2BO") and not tab.is_visible("Edit contest")

    tab.click("Contests")
    expect tab.is_visible("2 stations") and tab.is_visible("You're in as AA1W")
    tab.click("Monday Sprint")
    tab.click("Station options")
    tab.click("Withdraw my station")
    tab.click("Withdraw")
    expect tab.is_visible("1 station") and tab.value("Your callsign") == "AA1W"
  })
}

test "an operator sees at once that a manager has taken out their station" with test_tabs {
  play(() => {
    id = announced()
    (anns, megs) =
      (entered("ann", id, "W1AW").open_tab("/contests/{id}"), manager().open_tab("/contests/{id}"))
    megs.click("Take out W1AW")
    megs.click("Take out")
    expect megs.is_visible("Nobody has entered yet.")
    expect becomes_true(15s, () => anns.is_visible("Enter this contest"))
  })
}

test "the first admin gives their real name, which the roster then shows" with test_tabs {
  play(() => {
    (meg, id) = (manager(), announced())
    meg.send(Server.stations.enter(id, "K1MEG"))
    tab = meg.open_tab("/account")
    tab.type("Name, as other operators see it", "Meg")
    tab.click("Change name")
    expect tab.is_visible("Your name has been changed.")
    tab.visit("/contests/{id}")
    expect tab.texts(css(".roster small")) == ["Meg"]
  })
}
