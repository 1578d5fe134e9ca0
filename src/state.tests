// These tests break each rule in `State.rules` on purpose. The mutations never do, so nothing else
// would notice if a rule were weakened or removed.
import ../share/samples { sprint }

const open = 1
const closed = 2
const anns_station = SavedStation { call: "W1AW", status: :logging }

fn owned_by(owner: Str, heard: entry.Serial = 2) -> Private<Entry> {
  Private(owner, Entry { at: sprint.starts, worked: "N3CY", sent: 1, heard })
}

fn sample_state() -> State {
  var sample = State {}
  sample.contests.insert(open, SavedContest { details: sprint })
  sample.contests.insert(closed, SavedContest { details: sprint, closed_at: sprint.ends })
  for id in [open, closed] {
    sample.stations.insert((id, "ann"), anns_station)
    sample.entries.insert((id, "ann", 1), owned_by("ann", heard: 1))
  }

  sample
}

// Returns the name of the rule that refuses this edit, if any does. Meg is the only manager.
fn broken_rule(user_id: Str, make_edit: fn(edit State)) -> Text? {
  before = sample_state()
  role: Role = if user_id == "meg" { :manager } else { :operator }
  var after = copy before, tx = saved_state.fake_tx(user_id, sprint.ends, role.rank())
  make_edit(edit after)
  saved_state.run_rules(before, after, edit tx)
  tx.broken_rule.map(rule => "{rule.text()}")
}

test "only a manager sets someone else's name" {
  expect broken_rule(each("ann", "meg"), db => db.names.put("ann", "Ann")) is none
  expect broken_rule("bo", db => db.names.put("ann", "Ann"))
    == "only a manager sets someone else's name"
}

test "only a manager announces, edits or closes a contest" {
  rule = "only a manager announces, edits or closes a contest"
  id = each(open, 9)
  changed = SavedContest { details: sprint, closed_at: sprint.ends }
  expect broken_rule("meg", db => db.contests.put(id, changed)) is none
  expect broken_rule("ann", db => db.contests.put(id, changed)) == rule
  expect broken_rule("ann", db => db.contests.remove(open)) == rule
}

test "a closed contest is never changed or reopened" {
  rule = "a closed contest is never changed or reopened"
  expect broken_rule("meg", db => db.contests.put(closed, SavedContest { details: sprint })) == rule
  expect broken_rule("meg", db => db.contests.remove(closed)) == rule
}

test "no station changes after closing" {
  rule = "no station changes after closing"
  station = SavedStation { call: "K2BO", status: :logging }
  expect broken_rule("bo", db => db.stations.put((open, "bo"), station)) is none
  expect broken_rule("bo", db => db.stations.put((each(closed, 9), "bo"), station)) == rule
  expect broken_rule("ann", db => db.stations.remove((closed, "ann"))) == rule
}

fn broken_by_leaving(user_id: Str, leaving: Leaving?) -> Text? {
  withdrawn = SavedStation { ..anns_station, status: :withdrawn, leaving }
  broken_rule(user_id, db => db.stations.put((open, "ann"), withdrawn))
}

test "only its operator changes a station, but a manager can take it out" {
  rule = "only its operator changes a station, but a manager can take it out"
  expect broken_by_leaving("ann", Leaving.withdrew) is none
  expect broken_by_leaving("meg", Leaving.taken_out("meg")) is none
  expect broken_by_leaving("bo", Leaving.taken_out("bo")) == rule
  expect broken_by_leaving("meg", each(Leaving.withdrew, Leaving.taken_out("mo"))) == rule
  expect broken_by_leaving("meg", none) == rule

  renamed = SavedStation { call: "W1AX", status: :logging }
  expect broken_rule("meg", db => db.stations.put((open, each("ann", "bo")), renamed)) == rule
}

test "a station only leaves in the name of whoever did it" {
  rule = "a station only leaves in the name of whoever did it"
  expect broken_by_leaving("ann", none) == rule
  expect broken_by_leaving("ann", Leaving.taken_out(each("ann", "meg"))) == rule
  expect broken_rule("ann", db => db.stations.remove((open, "ann"))) == rule
}

test "a contest that someone has entered isn't deleted" {
  expect broken_rule("meg", db => db.contests.remove(open))
    == "a contest that someone has entered isn't deleted"
}

test "no log changes after closing" {
  rule = "no log changes after closing"
  number = each(1, 2)
  expect broken_rule("ann", db => db.entries.put((open, "ann", number), owned_by("ann"))) is none
  expect broken_rule("ann", db => db.entries.put((closed, "ann", number), owned_by("ann"))) == rule
  expect broken_rule("ann", db => db.entries.remove((closed, "ann", 1))) == rule
}

test "only its operator changes a log" {
  rule = "only its operator changes a log"
  other = each("bo", "meg")
  key: EntryKey = (open, "ann", each(1, 2))
  expect broken_rule(other, db => db.entries.put(key, owned_by(each("ann", other)))) == rule
  expect broken_rule(other, db => db.entries.remove((open, "ann", 1))) == rule
  expect broken_rule("ann", db => db.entries.put(key, owned_by(other))) == rule
}

test "results are written only as a contest closes" {
  rule = "results are written only as a contest closes"
  id = each(open, closed)
  expect broken_rule("meg", db => db.standings.put(id, [])) == rule
  expect broken_rule("meg", db => db.checked_logs.put((id, "W1AW"), [])) == rule
  expect broken_rule("meg", db => {
    db.contests.put(open, SavedContest { details: sprint, closed_at: sprint.ends })
    db.standings.put(open, [])
    db.checked_logs.put((open, "W1AW"), [])
  }) is none
}
