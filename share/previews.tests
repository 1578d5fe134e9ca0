import time
import ./callsign { Callsign }
import ./contest { Details }
import ./entry { Serial }
import ./file_formats { contacts_in }
import ./log_file { FileEntry }
import ./refusals { refusal }
import ./samples {
  entry_of, fast_clock_file, faulty_file, good_file, local_time_file, morning, today_at, with_bo,
  with_cy, with_stranger,
}
import ./shift { Minutes }
import ./upload { OwnLog, nothing_usable }
import ./utc

// Ann's log, whose entries are numbered from 0 in the order that they're given.
pub fn anns(entries: [Entry], now: Str = "10:30") -> Snapshot {
  logged = List.filled_by(entries.size, number => LoggedEntry { number, entry: entries[number] })
  Snapshot {
    log: OwnLog { call: "W1AW", entries: logged.sorted_by(it => it.entry.at).reversed() },
    details: morning,
    now: today_at(now),
  }
}

fn read_as(entry: Entry, made_under: Text?) -> Reading {
  Entry { at, worked, sent, heard } = entry
  :read(FileEntry { at, worked, sent, heard }, made_under)
}

pub fn as_contacts(entries: [Entry]) -> List<Contact> {
  List.filled_by(entries.size, i => Contact { place: i + 1, reading: read_as(entries[i], none) })
}

pub const unmoved = Shift {}

test "a file's contacts are new the first time, and already there the second" {
  all: List<Entry> = [with_bo, with_cy, with_stranger]
  expect preview(contacts_in(good_file()), unmoved, anns([])) == Preview { new: all }
  expect preview(contacts_in(good_file()), unmoved, anns(all)) == Preview { already_there: 3 }
}

test "a contact is left out until its time is within five minutes" {
  early = [LeftOut { place: 7, reason: :bad_time(:yet_to_come, today_at("10:00")) }]
  expect preview(contacts_in(good_file()), unmoved, anns([], now: each("09:00", "09:54"))).left_out
    == early
  expect preview(contacts_in(good_file()), unmoved, anns([], now: "09:55")).left_out == []
}

test "each contact that's left out has its reason, and a file of only those is refused" {
  contacts = contacts_in(faulty_file)
  found = preview(contacts, unmoved, anns([]))
  expect found.new == [entry_of("08:00 K2BO 1 4")] and found.already_there == 0
  expect found.left_out.map(it => (it.place, it.reason)) == [
    (3, Reason.bad_time(:outside_contest, today_at("08:30") - 24h)),
    (4, :bad_time(:outside_contest, today_at("10:01"))),
    (5, :other_station("W1AW/P")),
    (6, :own_call),
    (7, :bad_number(:heard)),
    (8, :unreadable),
  ]

  kept = anns([with_bo])
  expect refusal(preview(contacts[1..], unmoved, kept), kept.log, each(Mode.add, Mode.replace))?.why
    == nothing_usable
}

test "a time that no log could hold is outside the contest" {
  day = each("0000-01-01", "1969-12-31", "9999-12-31")
  contacts = contacts_in("START-OF-LOG:\nQSO: 7030 CW {day} 0830 W1AW 1 K2BO 4")
  reason = Reason.bad_time(:outside_contest, time.parse("{day}T08:30:00Z") else never)
  expect preview(contacts, unmoved, anns([]))
    == Preview { left_out: [LeftOut { place: 2, reason }] }
}

test "a contact that would be left out is already there if an entry stands for it" {
  log = [entry_of("08:40 N3CY 4 7"), entry_of("08:41 W1AW 5 8")]
  found = preview(contacts_in(faulty_file), unmoved, anns(log))
  expect found.already_there == 2 and found.unmatched == []
  expect found.left_out.map(it => it.place) == [3, 4, 7, 8]
}

test "a copy that was made under another callsign doesn't get a contact logged again" {
  contacts = [Contact { place: 9, reading: read_as(with_bo, "W1AW/P") }] + as_contacts([with_bo])
  left_out: List<LeftOut> = [LeftOut { place: 9, reason: :other_station("W1AW/P") }]
  expect preview(contacts, unmoved, anns([])) == Preview { new: [with_bo], left_out }
  expect preview(contacts, unmoved, anns([with_bo])) == Preview { already_there: 1, left_out }
}

test "one entry stands for one contact, and replacing removes the later of two equal ones" {
  expect preview(as_contacts([with_bo, with_bo]), unmoved, anns([with_bo]))
    == Preview { already_there: 1, new: [with_bo] }

  found = preview(as_contacts([with_bo]), unmoved, anns([with_bo, with_bo]))
  expect found.change(:add) == Change { added: [], removed: [] }
  expect found.change(:replace) == Change { added: [], removed: [1] }
}

// ## Moving a file's times

fn earlier(minutes: Minutes) -> Shift { Shift { minutes, direction: :earlier } }
pub fn later(minutes: Minutes) -> Shift { Shift { minutes, direction: :later } }

fn outside(place: Int, at: Moment) -> LeftOut {
  LeftOut { place, reason: :bad_time(:outside_contest, at) }
}

test "the contest's hours go by the moved times" {
  contacts = contacts_in(fast_clock_file)
  expect preview(contacts, each(earlier(0), later(0)), anns([])) == Preview {
    new: [entry_of("08:07 K2BO 1 4"), entry_of("08:48 N3CY 2 17")],
    left_out: [outside(4, today_at("10:07"))],
  }

  expect preview(contacts, earlier(7), anns([])) == Preview {
    new: [entry_of("08:00 K2BO 1 4"), entry_of("08:41 N3CY 2 17"), entry_of("10:00 K9ZZ 3 9")],
  }

  expect preview(contacts, earlier(8), anns([])) == Preview {
    new: [entry_of("08:40 N3CY 2 17"), entry_of("09:59 K9ZZ 3 9")],
    left_out: [outside(2, today_at("07:59"))],
  }
}

test "a contact that's moved over five minutes ahead of the server's clock is left out" {
  (contacts, at_nine) = (contacts_in(fast_clock_file), anns([], now: "09:00"))
  expect preview(contacts, later(17), at_nine).new
    == [entry_of("08:24 K2BO 1 4"), entry_of("09:05 N3CY 2 17")]
  expect preview(contacts, later(18), at_nine) == Preview {
    new: [entry_of("08:25 K2BO 1 4")],
    left_out: [
      LeftOut { place: 3, reason: :bad_time(:yet_to_come, today_at("09:06")) },
      outside(4, today_at("10:25")),
    ],
  }
}

test "a time that's moved across midnight gets the other date, even into 1970" {
  midnight = today_at("00:00")
  expect preview(contacts_in(local_time_file), later(300), anns([])).left_out
    == [outside(1, midnight - 1m), outside(2, midnight + 5m)]
  expect preview(contacts_in(fast_clock_file), earlier(488), anns([])).left_out[0]
    == outside(2, midnight - 1m)

  (starts, ends) = (Minute.of(Moment.epoch()) else never, Minute.of(Moment.epoch() + 1h) else never)
  first_contest = Snapshot { ..anns([]), details: Details { title: "First", starts, ends } }
  contacts = contacts_in("START-OF-LOG:\nQSO: 7030 CW 1969-12-31 2358 W1AW 1 K2BO 4")
  expect preview(contacts, later(1), first_contest).left_out == [outside(2, starts - 1m)]
  expect preview(contacts, later(2), first_contest).new == [Entry { ..with_bo, at: starts }]
}

test "an entry stands for a contact at its moved time, and no longer at the file's" {
  log = [entry_of("08:00 K2BO 1 4"), entry_of("08:48 N3CY 2 17")]
  expect preview(contacts_in(fast_clock_file), earlier(7), anns(log)) == Preview {
    already_there: 1,
    new: [entry_of("08:41 N3CY 2 17"), entry_of("10:00 K9ZZ 3 9")],
    unmatched: [LoggedEntry { number: 1, entry: log[1] }],
  }
}

// The contacts are from 07:30 to 11:45, so some are outside the contest and some are yet to come.
fn file_by_clock(minutes: [u8], fast_by: Duration) -> Text {
  lines = minutes.map(minute => {
    at = today_at("07:30") + Int(minute) * 1m + fast_by
    "QSO: 7030 CW {time.date(at)} {utc.clock(at)} W1AW 1 K2BO 4\n"
  })

  "START-OF-LOG:\n" + lines.join("")
}

test "a wrong clock's file, once it's moved back, has the right clock's preview" (
  minutes: List<u8>,
  shift: Shift,
) {
  snapshot = anns([with_bo, with_cy], now: "09:00")
  fast_by = shift.minutes * if shift.direction is :earlier { 1m } else { -1m }
  expect preview(contacts_in(file_by_clock(minutes, fast_by)), shift, snapshot)
    == preview(contacts_in(file_by_clock(minutes, 0s)), unmoved, snapshot)
}

// ## Against a plain model, with few enough kinds of contact that they often meet

type Kind = bo | bo_misheard | cy | herself | too_late
type Written = mine(Kind) | unsigned(Kind) | portable(Kind) | garbled

table entry_for(kind: Kind) -> Entry {
  :bo          => with_bo
  :bo_misheard => entry_of("08:30 K2BO 1 5")
  :cy          => with_cy
  :herself     => entry_of("08:50 W1AW 3 3")
  :too_late    => with_stranger
}

table reading_of(written: Written) -> Reading {
  :mine(kind)     => read_as(entry_for(kind), "W1AW")
  :unsigned(kind) => read_as(entry_for(kind), none)
  :portable(kind) => read_as(entry_for(kind), "W1AW/P")
  :garbled        => :faulty(:unreadable)
}

test "a preview counts as a plain model does, and a second upload changes nothing" (
  file: List<Written>,
  log: List<Kind>,
  mode: Mode,
) {
  contacts = List.filled_by(file.size, place => Contact { place, reading: reading_of(file[place]) })
  before = anns(log.map(entry_for), now: "09:00")
  found = preview(contacts, unmoved, before)
  expect found.already_there + found.left_out.size + found.new.size == file.size

  var already_there = 0
  for kind in Kind.all {
    logged = log.count(it => it == kind)
    own = file.count(it => it == :mine(kind) or it == :unsigned(kind))
    written = own + file.count(it => it == :portable(kind))
    usable = if kind is :herself | :too_late { 0 } else { own }
    already_there += min(logged, written)
    expect found.new.count(it => it == entry_for(kind)) == max(0, usable - logged)
    expect found.unmatched.count(it => it.entry == entry_for(kind)) == max(0, logged - written)
  }

  expect found.already_there == already_there

  change = found.change(mode)
  kept = before.log.entries.filter(it => not change.removed.has(it.number)).map(it => it.entry)
  again = preview(contacts, unmoved, anns(kept + change.added, now: "09:00"))
  expect again.change(mode) == Change { added: [], removed: [] }
}

type Drawn { minute: u32, call: u8, sent: Serial, heard: Serial }

// A log can have entries that the form would now refuse, as after a callsign is corrected.
test "uploading a download changes nothing, whatever the log holds" (log: List<Drawn>, mode: Mode) {
  calls: [Callsign] = ["K2BO", "W1AW", "VP2E/W1AW/MM", "/1A", "5NN"]
  entries = log.map(it => Entry {
    at: Minute.of(Moment.epoch() + Int(it.minute / 2) * 1m) else never,
    worked: calls[Int(it.call) % calls.size],
    sent: it.sent,
    heard: it.heard,
  })

  before = anns(entries + entries[..entries.size / 2] + [with_bo])
  found = preview(contacts_in(file_formats.download(before.log)), unmoved, before)
  expect found == Preview { already_there: before.log.entries.size }
  expect found.change(mode) == Change { added: [], removed: [] }
}
