import ./file_formats { contacts_in }
import ./log_file { Contact }
import ./previews { anns, as_contacts, later, preview, unmoved }
import ./samples { entry_of, many_entries, today_at, with_bo, with_cy, with_stranger }
import ./shift { Direction, Shift }
import ./utc

fn refusal_of(entries: [Entry], log: [Entry], mode: Mode) -> Text? {
  refusal(preview(as_contacts(entries), unmoved, anns(log)), anns(log).log, mode)?.why
}

test "the limits are on the log that would result" {
  three = [with_bo, with_cy, with_stranger]
  expect refusal_of(three, many_entries(998), :add)
    == "Your log would have 1,001 entries, and the limit is 1,000."
  expect refusal_of(three, many_entries(998), :replace) is none
  expect refusal_of(three, many_entries(997), :add) is none
  expect refusal_of(many_entries(1_000), many_entries(each(0, 1_000)), :add) is none

  too_many = "Your log would have 21 entries with K2BO, and the limit is 20."
  twenty = List.filled(20, entry_of("08:00 K2BO 1 1"))
  expect refusal_of(List.filled(21, with_bo), [], :replace) == too_many
  expect refusal_of([with_bo], twenty, :add) == too_many
  expect refusal_of([with_bo], twenty, :replace) is none
}

test "adding is refused only if a spare entry has a new contact's callsign and numbers" {
  for (logged, is_refused) in [
    ("08:31 K2BO 1 4", true),
    ("08:30 K2BO 1 4", false),
    ("08:31 N3CY 1 4", false),
    ("08:31 K2BO 2 4", false),
    ("08:31 K2BO 1 5", false),
  ] {
    expected: Text? = if is_refused { logged_at_other_times } else { none }
    expect refusal_of([with_bo, with_cy], [entry_of(logged)], :add) == expected
    expect refusal_of([with_bo, with_cy], [entry_of(logged)], :replace) is none
  }

  expect refusal_of([with_bo, entry_of("08:31 K2BO 1 4")], [with_bo], :add) is none
}

fn times_listed(in_file: [Str], in_log: [Str]) -> List<Text> {
  contacts = as_contacts(in_file.map(clock => entry_of("{clock} K2BO 1 4")))
  log = in_log.map(clock => entry_of("{clock} K2BO 1 4"))
  mistimed(preview(contacts, unmoved, anns(log)))
    .map(it => "{utc.clock(it.entry.at)} {utc.clock(it.in_file)}")
}

test "each such entry is listed once, with a new contact's time, and like ones pair in order" {
  expect times_listed(["08:55", "08:50"], ["08:30", "08:35"]) == ["08:30 08:50", "08:35 08:55"]
  expect times_listed(["08:50"], ["08:30", "08:35"]) == ["08:30 08:50", "08:35 08:50"]
  expect times_listed(["08:50", "08:55"], ["08:30"]) == ["08:30 08:50"]
  expect times_listed(["07:59"], ["08:30"]) == []
}

test "a large file that's added again is refused for its times, and not for the log's size" {
  log = many_entries(1_000)
  found = preview(as_contacts(log), later(1), anns(log))
  refused = refusal(found, anns(log).log, :add)
  expect refused?.why == logged_at_other_times and refused?.mistimed.size == 1_000
}

// These are whole tens of minutes, so that one contact is often moved to another's time.
type Tens = Int where 0 <= it <= 5
type Timed { tens: Tens, is_with_cy: Bool }
type Move { tens: Tens, direction: Direction }

fn Move.shift(self) -> Shift { Shift { minutes: @tens * 10, direction: @direction } }

fn Timed.entry(self) -> Entry {
  at = Minute.of(today_at("08:00") + @tens * 10m) else never
  Entry { ..if @is_with_cy { with_cy } else { with_bo }, at }
}

// The log after a file is confirmed, or as it was if that's refused.
fn uploaded(log: [Entry], contacts: [Contact], shift: Shift, mode: Mode) -> List<Entry> {
  before = anns(log)
  found = preview(contacts, shift, before)
  if refusal(found, before.log, mode) is not none { return log }
  change = found.change(mode)
  before.log.entries.filter(it => not change.removed.has(it.number)).map(it => it.entry)
    + change.added
}

test "however often a file is uploaded and moved, no station has more entries than it has contacts" (
  file: List<Timed>,
  uploads: List<(Move, Mode)>,
) {
  written = file.map(it => it.entry())
  var log = List<Entry>()
  for (move, mode) in uploads {
    log = uploaded(log, as_contacts(written), move.shift(), mode)
    for call in [with_bo.worked, with_cy.worked] {
      expect log.count(it => it.worked == call) <= written.count(it => it.worked == call)
    }
  }
}

test "adding a download changes nothing, however it's moved" (log: List<Timed>, move: Move) {
  entries = log.map(it => it.entry())
  download = contacts_in(file_formats.download(anns(entries).log))
  expect uploaded(entries, download, move.shift(), :add).size == entries.size
}
