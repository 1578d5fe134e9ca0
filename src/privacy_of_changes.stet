// The half of the privacy proof that's about mutations. Each gets the same reply in both worlds,
// and leaves them differing only in the secret log, so no later query can tell them apart either.
// There's a function for each, since one for them all takes too long to prove.
part of privacy

// The two worlds, as one mutation begins. `entries` is the second one's table.
pub type Worlds { db: read State, entries: read Entries, secret: read Secret, tx: read Tx }
  claim differ_only_in(@db.entries, @entries, @secret)

fn Worlds.change_alike<T, E>(self, change: fn(edit State, edit Tx) -> T fails E) -> Proved {
  var a = copy @db, b = State { ..copy @db, entries: copy @entries }
  var a_tx = copy @tx, b_tx = copy @tx

  // allow(lost-edit): the two worlds are only compared.
  (first, second) =
    (outcome(() => change(edit a, edit a_tx)), outcome(() => change(edit b, edit b_tx)))
  proof_only(identical(first, second) and identical(a_tx, b_tx) and are_alike(a, b, @secret))
}

spec fn are_alike(a: State, b: State, secret: Secret) -> Bool {
  identical(State { ..a, entries: b.entries }, b) and differ_only_in(a.entries, b.entries, secret)
}

pub type Proved = ProofOnly<Bool>

// ## Mutations that have nothing to do with logs, whoever sends them

pub fn Worlds.rename(self, name: Edit<UserName>) -> Proved fails nothing {
  claim result

  @change_alike((edit db, edit tx) => account.rename(edit db, edit tx, name))
}

pub fn Worlds.announce(self, staff: Staff, details: Details) -> Proved fails nothing {
  claim result

  @change_alike((edit db, edit _) => manage.announce(staff, edit db, details))
}

pub fn Worlds.update(self, staff: Staff, id: Int, change: Edit<Details>) -> Proved fails nothing {
  claim result

  @change_alike((edit db, edit tx) => manage.update(staff, tx.now, edit db, id, change))
}

pub fn Worlds.delete_contest(self, staff: Staff, seen: Seen<Contest>) -> Proved fails nothing {
  claim result

  @change_alike((edit db, edit _) => manage.delete(staff, edit db, seen))
}

pub fn Worlds.remove_station(self, staff: Staff, id: Int, seen: Seen<Station>) -> Proved
    fails nothing {
  claim result

  @change_alike((edit db, edit tx) => manage.remove_station(staff, edit db, edit tx, id, seen))
}

pub fn Worlds.enter(self, id: Int, call: TypedCall) -> Proved fails nothing {
  claim result

  @change_alike((edit db, edit tx) => stations.enter(edit db, edit tx, id, call))
}

pub fn Worlds.correct_call(self, id: Int, call: Edit<TypedCall>) -> Proved fails nothing {
  claim result

  @change_alike((edit db, edit tx) => stations.correct_call(edit db, edit tx, id, call))
}

pub fn Worlds.set_finished(self, id: Int, is_finished: Bool) -> Proved fails nothing {
  claim result

  @change_alike((edit db, edit tx) => stations.set_finished(edit db, edit tx, id, is_finished))
}

pub fn Worlds.withdraw(self, id: Int) -> Proved fails nothing {
  claim result

  @change_alike((edit db, edit tx) => stations.withdraw(edit db, edit tx, id))
}

pub fn Worlds.withdraw_invitation(self, staff: Staff, id: Text) -> Proved fails nothing {
  claim result

  @change_alike((edit db, edit tx) => people.withdraw(staff, edit db, edit tx, id))
}

pub fn Worlds.set_role(self, staff: Staff, id: Text, role: Role) -> Proved fails nothing {
  claim result

  @change_alike((edit db, edit tx) => people.set_role(staff, edit db, edit tx, id, role))
}

pub fn Worlds.set_disabled(self, staff: Staff, id: Text, is_disabled: Bool) -> Proved
    fails nothing {
  claim result

  @change_alike((edit db, edit tx) => people.set_disabled(staff, edit db, edit tx, id, is_disabled))
}

// ## Changes to any other log, which may be the same operator's in another contest

spec fn Worlds.is_other_log(self, user: User, contest_id: Int) -> Bool {
  user.id == @tx.user_id and (contest_id != @secret.contest_id or user.id != @secret.owner)
}

pub fn Worlds.add_entry(
  self,
  user: User,
  id: Int,
  typed: TypedEntry,
  first_press: Moment?,
) -> Proved fails nothing {
  proved require @is_other_log(user, id)
  claim result

  proof log_rows.ignores_other_rows(@db.entries, @entries, id, user.id)
  @change_alike((edit db, edit tx) => logs.add(user, edit db, edit tx, id, typed, first_press))
}

pub fn Worlds.correct_entry(
  self,
  user: User,
  id: Int,
  number: Int,
  change: Edit<TypedEntry>,
) -> Proved fails nothing {
  proved require @is_other_log(user, id)
  claim result

  proof log_rows.ignores_other_rows(@db.entries, @entries, id, user.id)
  @change_alike((edit db, edit tx) => logs.correct(user, edit db, edit tx, id, number, change))
}

pub fn Worlds.delete_entry(self, user: User, id: Int, seen: Seen<LoggedEntry>) -> Proved
    fails nothing {
  proved require @is_other_log(user, id)
  claim result

  @change_alike((edit db, edit tx) => logs.delete(user, edit db, edit tx, id, seen))
}

pub fn Worlds.confirm_upload(
  self,
  user: User,
  id: Int,
  seen: Seen<OwnLog>,
  change: Change,
) -> Proved fails nothing {
  proved require @is_other_log(user, id)
  claim result

  proof log_rows.ignores_other_rows(@db.entries, @entries, id, user.id)
  @change_alike((edit db, edit tx) => log_uploads.confirm(user, edit db, edit tx, id, seen, change))
}

// ## Closing

// Closing a contest tells nothing of a log in another contest, or of a withdrawn station's log.
pub fn Worlds.close(self, staff: Staff, seen: Seen<Closing>) -> Proved fails nothing {
  proved require seen.value.contest.id != @secret.contest_id
    or @db.station_in(@secret.contest_id, @secret.owner) is none
  claim result

  proof maps_go_by_entries()
  id = seen.value.contest.id
  taking_part = @db.stations_in(id)
  prove every operator_id, _ in taking_part {
    identical(
      access.saved_log(@db.entries, id, operator_id),
      access.saved_log(@entries, id, operator_id),
    )
  } by {
    log_rows.ignores_other_rows(@db.entries, @entries, id, operator_id)
  }

  // So both worlds give the check the very same logs.
  prove every a: Logs {
    every b: Logs {
      if access.are_listed(a, taking_part, @db.entries, id)
          and access.are_listed(b, taking_part, @entries, id) {
        identical(a, b)
      }
    }
  } by {
    prove identical(a.entry_list(), b.entry_list())
  }

  @change_alike((edit db, edit tx) => closing.close(staff, edit db, edit tx, seen))
}

// ## Changes to the secret log itself

pub type LogChange =
  | add(typed: TypedEntry, first_press: Moment?)
  | correct(number: Int, change: Edit<TypedEntry>)
  | delete(seen: Seen<LoggedEntry>)
  | upload(seen: Seen<OwnLog>, change: Change)

// Keeping a log leaves no trace anywhere else, such as in a counter. So the world after the change
// and the world before it are two such worlds.
pub fn leaves_no_trace(
  edit db: State,
  edit tx: Tx,
  user: User,
  id: Int,
  change: LogChange,
) -> Proved fails nothing {
  claim result

  match change {
    :add(typed, first_press) =>
      _ = outcome(() => logs.add(user, edit db, edit tx, id, typed, first_press))
    :correct(number, edited) =>
      _ = outcome(() => logs.correct(user, edit db, edit tx, id, number, edited))
    :delete(seen) => _ = outcome(() => logs.delete(user, edit db, edit tx, id, seen))
    :upload(seen, uploaded) =>
      _ = outcome(() => log_uploads.confirm(user, edit db, edit tx, id, seen, uploaded))
  }

  proof_only(
    are_alike(old db, db, Secret { contest_id: id, owner: tx.user_id }) and identical(tx, old tx)
  )
}
