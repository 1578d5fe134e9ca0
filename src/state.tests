// These tests break each rule in `State.rules` on purpose. The mutations never do, so nothing else
// would notice if a rule were weakened or removed.
import ./contests { sprint }

const open = 1
const closed = 2

fn sample_state() -> State {
  var sample = State {}
  sample.contests.insert(open, SavedContest { details: sprint })
  sample.contests.insert(closed, SavedContest { details: sprint, closed_at: sprint.ends })
  sample
}

// Returns the name of the rule that refuses this edit, if any does. Meg is the only manager.
fn broken_rule(user_id: Str, make_edit: fn(edit State)) -> Text? {
  before = sample_state()
  role: Role = if user_id == "meg" { :manager } else { :operator }
  var after = copy before, tx = saved_state.fake_tx(user_id, sprint.ends, role.rank())
  make_edit(edit after)
  saved_state.run_rules(before, after, edit tx)
  tx.broken_rule.map(rule => "{rule.text()}")
}

test "only a manager sets someone else's name" {
  expect broken_rule(each("ann", "meg"), db => db.names.put("ann", "Ann")) is none
  expect broken_rule("bo", db => db.names.put("ann", "Ann"))
    == "only a manager sets someone else's name"
}

test "only a manager announces, edits or closes a contest" {
  rule = "only a manager announces, edits or closes a contest"
  id = each(open, 9)
  changed = SavedContest { details: sprint, closed_at: sprint.ends }
  expect broken_rule("meg", db => db.contests.put(id, changed)) is none
  expect broken_rule("ann", db => db.contests.put(id, changed)) == rule
  expect broken_rule("ann", db => db.contests.remove(open)) == rule
}

test "a closed contest is never changed or reopened" {
  rule = "a closed contest is never changed or reopened"
  expect broken_rule("meg", db => db.contests.put(closed, SavedContest { details: sprint })) == rule
  expect broken_rule("meg", db => db.contests.remove(closed)) == rule
}
