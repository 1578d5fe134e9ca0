// Reads the file that an operator has chosen, shows what it would do to their log, and does just
// that if they confirm.
import calls { Seen }
import widgets/dialog
import widgets/toasts
import ../../share/file_formats { LogFile }
import ../../share/previews { Mode, Preview }
import ../../share/refusals
import ../../share/shift { Direction, Shift, max_minutes, read_minutes }
import ../../share/upload { Change, OwnLog, Snapshot }
import ../../src/log_uploads
import ../../src/logs
import ./old_replies
import ./other_stations { OtherStations }
import ./upload_lists { EntryList, LeftOutList, MistimedList }

const max_megabytes = 2
const bad_minutes = "The minutes have to be a whole number from 0 to {max_minutes}."

type Stage = reading | refused(why: Text) | ready(contents: LogFile, snapshot: Snapshot)

pub view UploadDialog(contest_id: Int, file: File, others: OtherStations, on.close) {
  var name = Files.name(file)
  var stage = Stage.reading

  task prepare { @stage = await prepared(contest_id, file) }

  <dialog.Dialog class="upload" aria-label="Upload {@name}" on.close={on.close()}>
    <h2>"Upload {@name}"</h2>
    match @stage {
      :reading => <p role="status">"Reading the file…"</p>
      :refused(why) => <p class="alert danger" role="alert">{why}</p>
      :ready(contents, snapshot) => <PreviewAndChoice
        contest_id={contest_id}
        contents={contents}
        first_snapshot={snapshot}
        others={others}
        on.close={on.close()}
      />
    }
    if @stage is not :ready(_, _) {
      <footer><button type="button" on.click={on.close()}>"Close"</button></footer>
    }
  </dialog.Dialog>
}

fn prepared(contest_id: Int, file: File) -> Stage {
  if Files.size(file) > max_megabytes * 1_000_000 {
    return :refused("That file is too large. The limit is {max_megabytes} MB.")
  }

  bytes = await Files.read_bytes(file)
    else return :refused("That file couldn't be opened. Choose it again.")
  contents =
    file_formats.read_file(bytes) else return :refused("That file is neither Cabrillo nor ADIF.")
  snapshot = await Server.log_uploads.snapshot(contest_id) catch e { return :refused(e.message) }
  :ready(contents, snapshot)
}

// The snapshot doesn't follow the server, so only the operator can change the preview.
view PreviewAndChoice(
  contest_id: Int,
  contents: LogFile,
  first_snapshot: Snapshot,
  others: OtherStations,
  on.close,
) {
  var snapshot = first_snapshot
  var mode = Mode.add
  var typed_minutes = "0"
  var direction = Direction.earlier
  var was_outdated = false
  live is_saving = not Server.log_uploads.confirm.pending.is_empty()
  live shift = read_minutes(@typed_minutes).map(minutes => Shift { minutes, direction: @direction })
  live preview = @shift.map(it => previews.preview(contents.contacts, it, @snapshot))
    else Preview {}
  live refusal = if @shift is none {
    some(Text(bad_minutes))
  } else {
    refusals.refusal(@preview, @snapshot.log, @mode)
  }

  live how_moved = if @shift is some(shift) and shift.minutes > 0 {
    "Times are moved {shift.minutes.with_noun("minute")} {shift.direction.name}. "
  } else {
    ""
  }

  live mistimed = if @mode is :add { refusals.mistimed(@preview) } else { [] }
  live change = @preview.change(@mode)
  live removed = if @mode is :replace and @refusal is none {
    @preview.unmatched.map(it => it.entry).reversed()
  } else {
    []
  }

  fn confirm() {
    done = "Added {entries(@change.added.size)}, and removed {entries(@change.removed.size)}."
    @was_outdated = false

    await save(contest_id, @snapshot.log, @change) catch e {
      if e.code != "changed_elsewhere" { fail e }
      @snapshot = await Server.log_uploads.snapshot(contest_id)
      @was_outdated = true
      return
    }

    toasts.show(done, kind: :success)
    await on.close()
  }

  // Without keys, these and a choice to replace would come back for the next file, after Back or a
  // reload.
  <MoveRow
    key={first_snapshot.now.micros()}
    typed_minutes={edit @typed_minutes}
    direction={edit @direction}
    is_locked={@is_saving}
  />
  if @shift is not none {
    // The key scrolls a fresh preview back to its top.
    <div class="lists" key={@snapshot.now.micros()}>
      <dl class="stats">
        <div><dt>"New"</dt><dd>{@preview.new.size.with_commas()}</dd></div>
        <div><dt>"Already there"</dt><dd>{@preview.already_there.with_commas()}</dd></div>
        <div><dt>"Left out"</dt><dd>{@preview.left_out.size.with_commas()}</dd></div>
      </dl>
      if not @mistimed.is_empty() {
        <div class="mistimed">
          <h3>"In your log at another time"</h3>
          <MistimedList mistimed={@mistimed}/>
        </div>
      }
      if not @removed.is_empty() {
        <div class="removed">
          <h3>"Entries to remove"</h3>
          <EntryList label="Entries to remove" entries={@removed} others={others}/>
        </div>
      }
      if not @preview.left_out.is_empty() {
        <div class="left-out">
          <h3>"Contacts left out"</h3>
          <LeftOutList left_out={@preview.left_out} format={contents.format} snapshot={@snapshot}/>
        </div>
      }
      if not @preview.new.is_empty() {
        <div class="new">
          <h3>"New contacts"</h3>
          <EntryList label="New contacts" entries={@preview.new} others={others}/>
        </div>
      }
    </div>
  }

  <form key={first_snapshot.now.micros()} on.submit={await confirm()}>
    if @was_outdated {
      <p class="alert warning" role="alert">
        "Your log or your callsign had changed, so that press saved nothing. This is a fresh preview."
      </p>
    }
    <div class="row" role="radiogroup" aria-label="What to do with your log">
      for choice in Mode.all {
        <label>
          <input
            type="radio"
            name="mode"
            value={choice.name}
            checked={@mode == choice}
            disabled={@is_saving}
            on.change={@mode = choice}
          />
          {mode_label(choice)}
        </label>
      }
    </div>
    if @refusal is some(why) {
      <p class="alert danger" role="alert">"{@how_moved}This can't be uploaded. {why}"</p>
    } else {
      <p role="status">
        "{@how_moved}Confirming adds {entries(@change.added.size)}, and removes {entries(@change.removed.size)}."
      </p>
    }
    <footer>
      <button class="primary" disabled={@refusal is not none}>"Confirm"</button>
      <button type="button" on.click={on.close()}>"Cancel"</button>
    </footer>
  </form>
}

fn save(contest_id: Int, log: OwnLog, change: Change) {
  // allow(unchecked-edit): no refresh changes the snapshot.
  seen = Seen.of(log)
  changes_log = not (change.added.is_empty() and change.removed.is_empty())
  await old_replies.save_and_check(
    () => await Server.log_uploads.confirm(contest_id, seen, change),
    () => changes_log and await Server.logs.mine(contest_id) == log.entries,
  )
}

// This is in no form, so that Enter in its box doesn't confirm the upload.
view MoveRow(edit typed_minutes: Text, edit direction: Direction, is_locked: Bool) {
  <div class="move" data-never-store="">
    <label for="move-minutes">"Move its times"</label>
    <div>
      <span class="input">
        <input
          id="move-minutes"
          inputmode="numeric"
          autocomplete="off"
          aria-describedby="move-unit"
          aria-invalid={read_minutes(@typed_minutes) is none}
          disabled={is_locked}
          value={edit @typed_minutes}
        />
        <span id="move-unit">
          <span class="wide-only">"minutes"</span><span class="narrow-only">"min"</span>
        </span>
      </span>
      <select aria-label="Earlier or later" disabled={is_locked} value={edit @direction}>
        for choice in Direction.all {
          <option value={choice.name}>{choice.name}</option>
        }
      </select>
    </div>
  </div>
}

table mode_label(mode: Mode) -> Str {
  :add     => "Add to my log"
  :replace => "Replace my log"
}

fn entries(count: Int) -> Text {
  if count == 0 { "nothing" } else { count.with_noun("entry", "entries") }
}
