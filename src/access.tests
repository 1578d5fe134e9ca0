import calls { Edit, Seen }
import server/access_test { Customer }
import server/request_search
import server/scenarios { Reply, TestClient, anonymous }
import server/two_worlds
import ../share/callsign { TypedCall }
import ../share/entry { LoggedEntry, TypedEntry }
import ../share/samples { cabrillo_of, sprint }
import ./account { joined, signed_in }
import ./departures
import ./log_uploads
import ./logs
import ./main { play }
import ./manage
import ./people { invited }
import ./results
import ./stations
import ./testing/club { announced, closing_of, entered, logging, taking_out, uploading }

// This fails if a user can see or change what's another's, or use what's only for staff. It finds
// each export by itself, so only what the app is meant to share is listed here.
test "each route keeps users apart" with scenarios {
  set_time_limit(5m)
  access_test.run(play, set_up_users, [
    :shared("/_calls/account/join"),
    :shared("/_calls/reset/*"),
    :shared("/_calls/contests/*"),
    :shared("/_calls/departures/list"),
    :shared("/_calls/results/*"),
    :shared("/_calls/stations/roster"),
    // A contest is everyone's. These routes act on the caller's own station or log in it.
    :shared_input("/_calls/log_uploads/*", "contest_id"),
    :shared_input("/_calls/logs/*", "contest_id"),
    :shared_input("/_calls/stations/*", "contest_id"),
  ])
}

// The test above lets a `:shared` route send anything. This one plays a scene twice, changing only
// a secret, and fails if any route then sends an outsider something different.
test "only staff can tell what a member's email address is" with scenarios {
  set_time_limit(5m)
  two_worlds.run(play, worlds => {
    (admin, (bo, _)) = (signed_in("admin"), invited("bo"))
    _ = worlds.secretly_either(
      owner: admin,
      outsiders: [bo, anonymous()],
      () => admin.post_call(Server.people.invite("Ann", "ann@example.com", :operator)),
      () => admin.post_call(Server.people.invite("Ann", "amy@example.com", :operator)),
    )
  })
}

// Bo is the station that Ann logs, and the admin is the contest's manager. Bo goes on logging after
// she has, so that the test would notice if that told him anything. Closing the logs is meant to
// tell.
test "nobody can tell that an operator has logged a contact" with scenarios {
  set_time_limit(5m)
  two_worlds.run(
    play,
    worlds => {
      (admin, id) = (signed_in("admin"), announced())
      (ann, bo) = (entered("ann", id, "W1AW"), entered("bo", id, "K2BO"))
      _ = worlds.secretly(
        owner: ann,
        outsiders: [copy bo, copy admin, anonymous()],
        () => ann.post_call(logging(id, "07:10", "K2BO", 1, 1)),
      )

      admin.send(Server.stations.enter(id, "N3CY"))
      for outsider in [bo, copy admin] { use_log(outsider, id) }
      _ = admin.send(Server.manage.announce(sprint))
    },
    except: ["POST /_calls/closing/close"],
  )
}

// Ann and Bo have each logged the other in a new contest. Returns its id, and Ann's entry.
fn worked_each_other(ann: TestClient, bo: TestClient) -> (Int, LoggedEntry) {
  id = announced()
  for (operator, own, worked) in [(copy ann, anns_call, bos_call), (copy bo, bos_call, anns_call)] {
    operator.send(Server.stations.enter(id, own))
    operator.send(logging(id, "07:10", worked, 1, 1))
  }

  (id, copy ann.send(Server.logs.mine(id))[0])
}

const anns_call: TypedCall = "W1AW"
const bos_call: TypedCall = "K2BO"

type LogChange = addition | correction | deletion | replacement

// Each of these would show in the results, if the log were checked.
fn change_log(ann: TestClient, id: Int, logged: LoggedEntry, change: LogChange) -> Reply {
  typed = logged.entry.typed()
  match change {
    :addition => ann.post_call(logging(id, "07:20", bos_call, 2, 2))
    :correction => ann.post_call(Server.logs.correct(id, logged.number, Edit.of(typed, TypedEntry {
      ..typed,
      sent: 7,
    })))
    :deletion => ann.post_call(Server.logs.delete(id, Seen.of(logged)))
    :replacement => ann.post_call(uploading(ann, id, cabrillo_of(["0720 W1AW 2 K2BO 2"]), :replace))
  }
}

test "nobody can tell that an operator has corrected, deleted or replaced an entry" with scenarios {
  set_time_limit(5m)
  change = each(LogChange.correction, LogChange.deletion, LogChange.replacement)
  two_worlds.run(
    play,
    worlds => {
      (admin, ann, bo) = (signed_in("admin"), joined("ann"), joined("bo"))
      (id, logged) = worked_each_other(ann, bo)
      _ = worlds.secretly(
        owner: ann,
        outsiders: [copy bo, copy admin, anonymous()],
        () => change_log(ann, id, logged, change),
      )

      admin.send(Server.stations.enter(id, "N3CY"))
      for outsider in [bo, copy admin] { use_log(outsider, id) }
    },
    except: ["POST /_calls/closing/close"],
  )
}

test "a withdrawn station's log stays secret after closing, whoever took it out" with scenarios {
  set_time_limit(5m)
  (change, is_taken_out) = each((LogChange.correction, false), (LogChange.addition, true))
  two_worlds.run(play, worlds => {
    (admin, ann, bo) = (signed_in("admin"), joined("ann"), joined("bo"))
    (id, logged) = worked_each_other(ann, bo)
    _ = worlds.secretly(
      owner: ann,
      outsiders: [copy bo, copy admin, anonymous()],
      () => change_log(ann, id, logged, change),
    )

    upload_contact(bo, id)
    if is_taken_out {
      admin.send(taking_out(id, "W1AW", "ann"))
    } else {
      ann.send(Server.stations.withdraw(id))
    }

    admin.send(closing_of(id))
    expect bo.send(Server.results.report(id, "K2BO")).log.map(it => it.finding)
      == [:no_log, :no_log]
    expect bo.send(Server.departures.list(id)).map(it => it.station.call) == ["W1AW"]
  })
}

// The open contest's id lies between the other two, and all three have the same hours and stations.
test "an open log stays secret while other contests are closed" with scenarios {
  set_time_limit(5m)
  two_worlds.run(
    play,
    worlds => {
      (admin, ann, bo) = (signed_in("admin"), joined("ann"), joined("bo"))
      (earlier, _) = worked_each_other(ann, bo)
      (id, logged) = worked_each_other(ann, bo)
      (later, _) = worked_each_other(ann, bo)
      _ = worlds.secretly(
        owner: ann,
        outsiders: [copy bo, copy admin, anonymous()],
        () => change_log(ann, id, logged, :correction),
      )

      for closed in [earlier, later] {
        admin.send(closing_of(closed))
        expect bo.send(Server.results.report(closed, "W1AW")).log.map(it => it.entry)
          == [copy logged.entry]
      }

      use_log(bo, id)
    },
    except: ["POST /_calls/closing/close"],
  )
}

// This sends generated requests, and fails if one breaks a rule in `State.rules` or gets a 500.
test "no request breaks a rule" (seed: request_search.Seed) with scenarios {
  set_time_limit(20m)
  request_search.run(play, seed, set_up_users)
}

fn upload_contact(operator: TestClient, contest_id: Int) {
  call = operator.send(Server.log_uploads.own_log(contest_id)).call
  operator.send(uploading(operator, contest_id, cabrillo_of(["0700 {call} 3 N9ZZ 3"]), :add))
}

// Uploads a contact, and then logs two more, corrects one and deletes the other.
fn use_log(operator: TestClient, contest_id: Int) {
  upload_contact(operator, contest_id)
  operator.send(logging(contest_id, "07:10", "W1AW", 1, 1))
  untimed = TypedEntry { call: "W1AW", sent: 1, heard: 1 }
  operator.send(Server.logs.add(contest_id, untimed, first_press: sprint.starts + 10m))
  log = operator.send(Server.logs.mine(contest_id))
  typed = log[1].entry.typed()
  change = Edit.of(typed, TypedEntry { ..typed, heard: 2 })
  _ = operator.send(Server.logs.correct(contest_id, log[1].number, change))
  operator.send(Server.logs.delete(contest_id, Seen.of(log[0])))
}

// List what a lower role may use after `except`, so that a route that's added later is refused too.
const only_for_admins = """
  /_calls/people/* except /_calls/people/list /_calls/people/invite /_calls/people/withdraw
  /_calls/people/set_disabled
  """

// This is called for each of two users, on one server. If the test can't make an export work, it
// prints a line to add here, and a release waits for that.
fn set_up_users(name: Str) -> Customer {
  (user, signed_out, admin) = (joined(name), joined("old-{name}"), signed_in("admin"))
  expect signed_out.post("/_calls/sign_out", "").status() == 204
  ((clerk, _), (leaver, leaver_id)) =
    (invited("clerk-{name}", :manager), invited("left-{name}", :manager))
  contest_id = admin.send(Server.manage.announce(sprint))
  user.send(Server.stations.enter(contest_id, "K4DX"))
  _ = user.send(Server.stations.correct_call(contest_id, Edit.of("K4DX", "K4DI")))
  use_log(user, contest_id)
  admin.send(closing_of(admin.send(Server.manage.announce(sprint))))
  Customer {
    people: [user],
    staff: [copy admin, copy clerk],  // They may see every user's data.
    staff_only: ["/_calls/people/*", "/_calls/manage/*", "/_calls/closing/*"],
    refused: [(signed_out, "/_calls/account/me"), (clerk, only_for_admins)],
    leavers: [(leaver, admin.new_call(Server.people.set_disabled(leaver_id, true)))],
  }
}
