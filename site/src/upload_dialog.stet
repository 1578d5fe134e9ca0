// Reads the file that an operator has chosen, shows what it would do to their log, and does just
// that if they confirm.
import page
import widgets/dialog
import widgets/toasts
import ../../share/file_formats { LogFile }
import ../../share/previews { Mode }
import ../../share/shift { Direction, Shift, read_minutes }
import ../../share/upload { Snapshot }
import ../../src/log_uploads
import ./other_stations { OtherStations }
import ./upload_lists { PreviewLists }
import ./upload_plan { Plan, plan_for }
import ./upload_saver

const max_megabytes = 2

type Stage = reading | refused(why: Text) | ready(contents: LogFile, snapshot: Snapshot)

pub view UploadDialog(contest_id: Int, file: File, others: OtherStations, on.close) {
  var name = Files.name(file)
  var stage = Stage.reading

  task prepare { @stage = await prepared(contest_id, file) }

  <dialog.Dialog class="upload" aria-label="Upload {@name}" on.close={on.close()}>
    <h2>"Upload {@name}"</h2>
    match @stage {
      :reading => <p role="status">"Reading the file…"</p>
      :refused(why) => <p class="alert danger" role="alert">{why}</p>
      :ready(contents, snapshot) => <PreviewAndChoice
        contest_id={contest_id}
        contents={contents}
        first_snapshot={snapshot}
        others={others}
        on.close={on.close()}
      />
    }
    if @stage is not :ready(_, _) {
      <footer><button type="button" on.click={on.close()}>"Close"</button></footer>
    }
  </dialog.Dialog>
}

fn prepared(contest_id: Int, file: File) -> Stage {
  if Files.size(file) > max_megabytes * 1_000_000 {
    return :refused("That file is too large. The limit is {max_megabytes} MB.")
  }

  bytes = await Files.read_bytes(file)
    else return :refused("That file couldn't be opened. Choose it again.")
  contents =
    file_formats.read_file(bytes) else return :refused("That file is neither Cabrillo nor ADIF.")
  snapshot = await Server.log_uploads.snapshot(contest_id) catch e { return :refused(e.message) }
  :ready(contents, snapshot)
}

view PreviewAndChoice(
  contest_id: Int,
  contents: LogFile,
  first_snapshot: Snapshot,
  others: OtherStations,
  on.close,
) {
  // Stet puts back what was in a field after Back or a reload. With this for the fields' key, a
  // move or a choice to replace doesn't come back for the next file.
  var upload_id = page.uuid()
  var mode = Mode.add
  var typed_minutes = "0"
  var direction = Direction.earlier
  live saver = upload_saver.saver(contest_id, first_snapshot)
  live shift = read_minutes(@typed_minutes).map(minutes => Shift { minutes, direction: @direction })
  live preview = @shift.map(it => previews.preview(contents.contacts, it, @saver.snapshot))
  live plan = plan_for(@preview, @saver.snapshot.log, @mode)

  fn confirm() {
    :allowed(change, _) = @plan else return
    if not await @saver.save(change) { return }
    done = "Added {entries(change.added.size)}, and removed {entries(change.removed.size)}."
    toasts.show(done, kind: :success)
    await on.close()
  }

  <MoveRow
    key={@upload_id}
    typed_minutes={edit @typed_minutes}
    direction={edit @direction}
    is_locked={@saver.is_saving}
  />
  if @preview is some(preview) {
    // The key scrolls a fresh preview back to its top.
    <PreviewLists
      key={@saver.snapshots_taken}
      preview={preview}
      plan={@plan}
      format={contents.format}
      snapshot={@saver.snapshot}
      others={others}
    />
  }

  <form key={@upload_id} on.submit={await confirm()}>
    if @saver.was_outdated {
      <p class="alert warning" role="alert">
        "Your log or your callsign had changed, so that press saved nothing. This is a fresh preview."
      </p>
    }
    <ModeChoice mode={edit @mode} is_locked={@saver.is_saving}/>
    <Outcome plan={@plan} shift={@shift}/>
    <footer>
      <button class="primary" disabled={@plan is :refused(_)}>"Confirm"</button>
      <button type="button" on.click={on.close()}>"Cancel"</button>
    </footer>
  </form>
}

// This is in no form, so that Enter in its box doesn't confirm the upload.
view MoveRow(edit typed_minutes: Text, edit direction: Direction, is_locked: Bool) {
  <div class="move" data-never-store="">
    <label for="move-minutes">"Move its times"</label>
    <div>
      <span class="input">
        <input
          id="move-minutes"
          inputmode="numeric"
          autocomplete="off"
          aria-describedby="move-unit"
          aria-invalid={read_minutes(@typed_minutes) is none}
          disabled={is_locked}
          value={edit @typed_minutes}
        />
        <span id="move-unit">
          <span class="wide-only">"minutes"</span><span class="narrow-only">"min"</span>
        </span>
      </span>
      <select aria-label="Earlier or later" disabled={is_locked} value={edit @direction}>
        for choice in Direction.all {
          <option value={choice.name}>{choice.name}</option>
        }
      </select>
    </div>
  </div>
}

view ModeChoice(edit mode: Mode, is_locked: Bool) {
  <div class="row" role="radiogroup" aria-label="What to do with your log">
    for choice in Mode.all {
      <label>
        <input
          type="radio"
          name="mode"
          value={choice.name}
          checked={@mode == choice}
          disabled={is_locked}
          on.change={@mode = choice}
        />
        {mode_label(choice)}
      </label>
    }
  </div>
}

table mode_label(mode: Mode) -> Str {
  :add     => "Add to my log"
  :replace => "Replace my log"
}

// What confirming would do, or why it can't be done.
view Outcome(plan: Plan, shift: Shift?) {
  live how_moved = if shift is some(move) and move.minutes > 0 {
    "Times are moved {move.minutes.with_noun("minute")} {move.direction.name}. "
  } else {
    ""
  }

  match plan {
    :refused(refusal) => <p class="alert danger" role="alert">
      "{@how_moved}This can't be uploaded. {refusal.why}"
    </p>
    :allowed(change, _) => <p role="status">
      "{@how_moved}Confirming adds {entries(change.added.size)}, and removes {entries(change.removed.size)}."
    </p>
  }
}

fn entries(count: Int) -> Text {
  if count == 0 { "nothing" } else { count.with_noun("entry", "entries") }
}
