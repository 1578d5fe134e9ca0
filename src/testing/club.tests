// What the club's people do in a scene, by calling the server. Their accounts come from
// account.tests and people.tests.
import calls { ExportCall, Seen }
import server/scenarios { TestClient, move_clock }
import ../../share/callsign { Callsign, TypedCall }
import ../../share/contest { Details }
import ../../share/entry { Entry, Serial, TypedEntry, TypedTime }
import ../../share/file_formats { contacts_in }
import ../../share/previews { Mode }
import ../../share/samples { morning, sprint, today_at }
import ../../share/shift { Shift }
import ../../share/utc
import ../account { joined, signed_in }
import ../closing { Closing }
import ../contests
import ../departures
import ../log_uploads
import ../logs
import ../manage
import ../results
import ../stations { Station }

// The admin is a manager too.
pub fn manager() -> TestClient { signed_in("admin") }

// Returns the contest's id.
pub fn announced(details: Details = sprint) -> Int {
  manager().send(Server.manage.announce(details))
}

// Has someone join the club and enter a contest.
pub fn entered(name: Str, contest_id: Int, call: TypedCall) -> TestClient {
  operator = joined(name)
  operator.send(Server.stations.enter(contest_id, call))
  operator
}

// Announces contest 1, and has Ann enter it as W1AW. A scene starts at 09:00, and `at` skips ahead.
pub fn ann_entered(details: Details = morning, at: Str = "09:00") -> TestClient {
  move_clock(today_at(at) - today_at("09:00"))
  entered("ann", announced(details), "W1AW")
}

// The call that takes out a station.
pub fn taking_out(contest_id: Int, call: Callsign, operator: Str) -> ExportCall<()> {
  Server.manage.remove_station(contest_id, Seen.of(Station { call, operator }))
}

// The call that logs a contact.
pub fn logging(
  contest_id: Int,
  time: TypedTime,
  call: TypedCall,
  sent: Serial,
  heard: Serial,
) -> ExportCall<()> {
  Server.logs.add(contest_id, TypedEntry { call, sent, heard, time })
}

// Each entry is written as "08:30 K2BO 1 4", and the newest comes first.
pub fn log_of(operator: TestClient, contest_id: Int) -> List<Text> {
  operator.send(Server.logs.mine(contest_id)).map(logged => {
    Entry { at, worked, sent, heard } = logged.entry
    "{utc.clock(at)} {worked} {sent} {heard}"
  })
}

// Makes a preview now, as the page would, and returns the call that confirms it.
pub fn uploading(operator: TestClient, contest_id: Int, file: [u8], mode: Mode) -> ExportCall<()> {
  current = operator.send(Server.log_uploads.snapshot(contest_id))
  preview = previews.preview(contacts_in(file), Shift {}, current)
  Server.log_uploads.confirm(contest_id, Seen.of(current.log), preview.change(mode))
}

// The call that closes a contest as it stands now.
pub fn closing_of(contest_id: Int) -> ExportCall<()> {
  meg = manager()
  unfinished = meg.send(Server.stations.roster(contest_id))
    .filter(it => not it.is_finished)
    .map(it => it.station.call)
  Server.closing.close(Seen.of(Closing {
    contest: meg.send(Server.contests.one(contest_id)),
    unfinished,
    left: meg.send(Server.departures.list(contest_id)).map(it => it.station),
  }))
}

// Each station is written with its points, as "W1AW 2".
pub fn scores(contest_id: Int) -> List<Text> {
  manager()
    .send(Server.results.standings(contest_id))
    .map(it => "{it.standing.call} {it.standing.tally.scored}")
}
