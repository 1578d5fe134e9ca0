// An operator's own log while it's open, where they correct and delete entries.
import calls
import editing { Draft }
import fields
import icons { Icon }
import extra/data_table { actions_column, column }
import widgets/dialog
import ../../share/entry { Entry, LoggedEntry, serial_text }
import ../../share/utc
import ../../src/logs
import ./entry_parts { EntryCell, UnknownStation }
import ./layout { Field }
import ./other_stations { OtherStations }

data LogRow { number: Int, entry: Entry, is_repeat: Bool, has_entered: Bool }

LogRow is fields.Fields

const columns = [
  column("entry.at", "Time"),
  column("entry.worked", "Callsign"),
  column("entry.sent", "Sent"),
  column("entry.heard", "Heard"),
  column("note", "Note", has_data: false),
  actions_column("Actions", width: 88),
]

// The log has its newest entry first, so an earlier contact is further down.
fn rows_of(log: [LoggedEntry], others: OtherStations) -> List<LogRow> {
  var rows = List<LogRow>(), seen = Set<Text>()
  for logged in reverse log {
    worked = Text(logged.entry.worked)
    rows.push(LogRow {
      number: logged.number,
      entry: logged.entry,
      is_repeat: seen.has(worked),
      has_entered: others.has_entered(worked),
    })

    seen.add(worked)
  }

  rows.reversed()
}

pub view LogTable(contest_id: Int, log: List<LoggedEntry>, others: OtherStations) {
  var correcting: Int? = none
  live rows = rows_of(log, others)
  live table = data_table.table(@rows, row => "{row.number}", columns)

  <p class="log-summary muted">
    <span>
      "{log.size.with_noun("entry", "entries")} with {@rows.count(row => not row.is_repeat).with_noun("station", "stations")}"
    </span>
    <span><Icon name={icons.lock}/>"Only you can see this until the logs close"</span>
  </p>
  <data_table.Table
    table={@table}
    label="Your log"
    class="log"
    cards={false}
    empty="Your contacts will be listed here."
  >
    view cell(row, field) {
      match field {
        "entry.worked" => {
          <EntryCell entry={row.entry} field={field}/>
          // A narrow log has no room for the column of notes.
          <div class="narrow-note"><Note row={row}/></div>
        }
        "note" => <Note row={row}/>
        "actions" => <RowButtons
          contest_id={contest_id}
          logged={LoggedEntry { number: row.number, entry: row.entry }}
          on.correct={@correcting = row.number}
        />
        else => <EntryCell entry={row.entry} field={field}/>
      }
    }
  </data_table.Table>
  if @table.page_count > 1 { <data_table.Footer table={@table}/> }
  if log.first_where(it => it.number == @correcting) is some(logged) {
    <Correction contest_id={contest_id} logged={logged} on.close={@correcting = none}/>
  }
}

view Note(row: LogRow) {
  if not row.has_entered {
    <UnknownStation/>
  } else if row.is_repeat {
    <span class="badge">"Repeat"</span>
  }
}

view RowButtons(contest_id: Int, logged: LoggedEntry, on.correct) {
  live decision = calls.deciding_on(logged)
  live contact = "{logged.entry.worked} at {utc.clock(logged.entry.at)}"

  <button class="ghost icon small" aria-label="Correct {@contact}" on.click={on.correct()}>
    <Icon name={icons.pencil}/>
  </button>
  <button
    class="ghost icon small"
    aria-label="Delete {@contact}"
    on.click={
      if await dialog.confirm("Delete {@contact}?", accept: "Delete", is_destructive: true) {
        await Server.logs.delete(contest_id, @decision.seen)
      }
    }
  >
    <Icon name={icons.trash_2}/>
  </button>
}

view Correction(contest_id: Int, logged: LoggedEntry, on.close) {
  var draft = Draft.of(logged.entry.typed())

  <dialog.Dialog aria-label="Correct an entry" on.close={on.close()}>
    <form
      class="correction"
      edits={edit @draft}
      key={logged.number}
      on.submit={
        await Server.logs.correct(contest_id, logged.number, form)
        on.close()
      }
    >
      <h2>"Correct an entry"</h2>
      <div class="columns">
        <Field label="Station worked" class="call-input" value={edit @draft.call} required/>
        <Field label="Time in UTC" value={edit @draft.time} required/>
      </div>
      <div class="columns">
        <Field label="Number sent" inputmode="numeric" value={edit @draft.sent} required/>
        <Field label="Number heard" inputmode="numeric" value={edit @draft.heard} required/>
      </div>
      <footer>
        <button class="primary">"Save"</button>
        <button type="button" on.click={on.close()}>"Cancel"</button>
      </footer>
    </form>
  </dialog.Dialog>
}
