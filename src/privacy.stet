// Proves that nobody learns anything of another's log. Each function calls an export in two worlds
// that differ only in one log, in any way at all, and compares the replies or the refusals. Nothing
// calls this code. Add a case here for each new query that takes the State, and a function to
// privacy_of_changes.stet for each such mutation.
part privacy_of_changes

import calls { Edit, Seen }
import server/backend { Now, Staff, Tx, User }
import ../share/callsign { TypedCall }
import ../share/contest { Contest, Details }
import ../share/entry { LoggedEntry, TypedEntry }
import ../share/upload { Change, OwnLog }
import ./access
import ./account
import ./check/true_reports { Logs }
import ./closing { Closing }
import ./contests
import ./departures
import ./log_rows { Entries }
import ./log_uploads
import ./logs
import ./manage
import ./people
import ./results
import ./roles { Role }
import ./state { EntryKey, State, UserName }
import ./stations { Station }

// The log that differs between the two worlds.
pub data Secret { contest_id: Int, owner: Text }

pub type Query =
  | me
  | contest_list
  | one_contest(id: Int)
  | editable_contest(staff: Staff, id: Int)
  | roster(id: Int)
  | departures(id: Int)
  | usual_call
  | my_log(id: Int)
  | log_to_download(id: Int)
  | upload_snapshot(now: Now, id: Int)
  | standings(id: Int)
  | report(id: Int, call: Text)
  | grid(id: Int)

// Only its owner's queries for that very log depend on a log's saved entries. That's so even after
// closing, when others read the checked log instead.
pub fn no_query_tells(
  db: State,
  entries: Entries,
  secret: Secret,
  user: User,
  query: Query,
) -> ProofOnly<Bool> fails nothing {
  proved require differ_only_in(db.entries, entries, secret)
  claim result

  if query is :my_log(id) | :log_to_download(id) | :upload_snapshot(_, id) {
    if id == secret.contest_id and user.id == secret.owner { return proof_only(true) }
    proof log_rows.ignores_other_rows(db.entries, entries, id, user.id)
  }

  other = State { ..copy db, entries: copy entries }
  match query {
    :me => same_reply(db, other, it => account.me(user, it))
    :contest_list => same_reply(db, other, it => contests.list(user, it))
    :one_contest(id) => same_reply(db, other, it => contests.one(user, it, id))
    :editable_contest(staff, id) => same_reply(db, other, it => manage.editable(staff, it, id))
    :roster(id) => same_reply(db, other, it => stations.roster(user, it, id))
    :departures(id) => same_reply(db, other, it => departures.list(user, it, id))
    :usual_call => same_reply(db, other, it => stations.usual_call(user, it))
    :my_log(id) => same_reply(db, other, it => logs.mine(user, it, id))
    :log_to_download(id) => same_reply(db, other, it => log_uploads.own_log(user, it, id))
    :upload_snapshot(now, id) =>
      same_reply(db, other, it => log_uploads.snapshot(user, now, it, id))
    :standings(id) => same_reply(db, other, it => results.standings(user, it, id))
    :report(id, call) => same_reply(db, other, it => results.report(user, it, id, call))
    :grid(id) => same_reply(db, other, it => results.grid(user, it, id))
  }
}

spec fn differ_only_in(a: Entries, b: Entries, secret: Secret) -> Bool {
  every key: EntryKey {
    (key.0 == secret.contest_id and key.1 == secret.owner) or identical(a.row(key), b.row(key))
  }
}

fn same_reply<T, E>(a: State, b: State, ask: fn(State) -> T fails E) -> ProofOnly<Bool> {
  (first, second) = (outcome(() => ask(a)), outcome(() => ask(b)))
  proof_only(identical(first, second))
}

type Outcome<T, E> = replied(T) | refused(E)

fn outcome<T, E>(f: fn() -> T fails E) -> Outcome<T, E> {
  :replied(f() catch failure { return :refused(failure) })
}
