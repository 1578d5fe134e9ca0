// What the server saves, and the rules that every change follows. Rows are held in memory, and each
// change is synced to a log on disk before the reply is sent.
import server/members
import server/saved_state
import server/store
import ../share/contest { Contest, Details }
import ./roles { Role }

pub type UserName = Text
  where not it.is_blank() and it.char_count() <= 100, "Enter a name of up to 100 characters."

pub data SavedContest { details: Details, closed_at: Moment? = none }

pub fn SavedContest.shown(self, id: Int) -> Contest {
  Contest { id, details: @details, closed_at: @closed_at }
}

pub type State {
  // By user id. Others are shown these, and not email addresses.
  pub names: store.Table<Text, UserName> = store.Table(),
  pub contests: store.Table<Int, SavedContest> = store.Table(),  // by id
  pub last_contest_id: Int = 0,  // A deleted contest's id isn't used again.
}

pub State is store.Tables

pub const database = saved_state.Database<State>.new()

// Users sign in with an email address that they've shown is theirs. Their session is in a cookie.
pub const store_options: saved_state.Options = saved_state.Options {
  members: members.Options {
    token_transport: :cookie,
    names: :confirmed_emails,
    top_role: Role.admin.rank(),  // so that an admin who leaves can be removed by another
  },
}

pub State is saved_state.Stored {
  keeps_members = true
  keeps_jobs = true
  staff_role = Role.manager.rank()  // The lowest rank for an export that takes `Staff`.

  // This runs after every change, and nothing is saved if a rule is broken. Each `proved require`
  // has `stet prove` show that no mutation can break that rule.
  fn rules(before: State, after: State, edit tx: saved_state.Tx) {
    State { names, contests, last_contest_id: _ } = after
    is_manager = tx.role >= Role.manager.rank()

    only_own_name = names.all_changes(before.names, (user_id, _, _) => user_id == tx.user_id)
    tx.guard_rule("only a manager sets someone else's name", only_own_name or is_manager)

    by_manager = contests.all_changes(before.contests, (_, _, _) => is_manager)
    kept_by_manager =
      tx.keeps_rule("only a manager announces, edits or closes a contest", by_manager)
    proved require kept_by_manager

    only_open_contests =
      contests.all_old_rows(before.contests, contest => contest.closed_at is none)
    kept_closed = tx.keeps_rule("a closed contest is never changed or reopened", only_open_contests)
    proved require kept_closed
  }
}
