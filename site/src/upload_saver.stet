// Saves an upload, and keeps the snapshot of the log that its preview is made for.
import calls { Seen }
import ../../share/upload { Change, OwnLog, Snapshot }
import ../../src/log_uploads
import ../../src/logs
import ./old_replies

// The snapshot doesn't follow the server, so only the operator can change the preview.
pub helper saver(contest_id: Int, first_snapshot: Snapshot) {
  pub var snapshot = first_snapshot
  pub var snapshots_taken = 1
  pub var was_outdated = false
  pub live is_saving = not Server.log_uploads.confirm.pending.is_empty()

  // If the log or the callsign has changed, this takes a fresh snapshot and returns false.
  pub fn save(change: Change) -> Bool {
    @was_outdated = false
    await send(contest_id, @snapshot.log, change) catch e {
      if e.code != "changed_elsewhere" { fail e }
      @snapshot = await Server.log_uploads.snapshot(contest_id)
      @snapshots_taken += 1
      @was_outdated = true
      return false
    }

    true
  }
}

fn send(contest_id: Int, log: OwnLog, change: Change) {
  // allow(unchecked-edit): no refresh changes the snapshot.
  seen = Seen.of(log)
  changes_log = not (change.added.is_empty() and change.removed.is_empty())
  await old_replies.save_and_check(
    () => await Server.log_uploads.confirm(contest_id, seen, change),
    () => changes_log and await Server.logs.mine(contest_id) == log.entries,
  )
}
