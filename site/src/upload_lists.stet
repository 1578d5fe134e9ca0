// The counts and the lists in an upload's preview.
import fields
import locale
import extra/data_table { column }
import ../../share/entry { Entry, max_serial, serial_text }
import ../../share/file_formats { Format }
import ../../share/log_file { Reason }
import ../../share/previews { LeftOut, Preview }
import ../../share/refusals { Mistimed }
import ../../share/upload { Snapshot }
import ../../share/utc
import ./contest_parts { schedule }
import ./entry_parts { EntryCell, UnknownStation }
import ./other_stations { OtherStations }
import ./upload_plan { Plan }

pub view PreviewLists(
  preview: Preview,
  plan: Plan,
  format: Format,
  snapshot: Snapshot,
  others: OtherStations,
) {
  <div class="lists">
    <dl class="stats">
      <div><dt>"New"</dt><dd>{preview.new.size.with_commas()}</dd></div>
      <div><dt>"Already there"</dt><dd>{preview.already_there.with_commas()}</dd></div>
      <div><dt>"Left out"</dt><dd>{preview.left_out.size.with_commas()}</dd></div>
    </dl>
    if plan is :refused(refusal) and not refusal.mistimed.is_empty() {
      <div class="mistimed">
        <h3>"In your log at another time"</h3>
        <MistimedList mistimed={refusal.mistimed}/>
      </div>
    }
    if plan is :allowed(_, removed) and not removed.is_empty() {
      <div class="removed">
        <h3>"Entries to remove"</h3>
        <EntryList label="Entries to remove" entries={removed} others={others}/>
      </div>
    }
    if not preview.left_out.is_empty() {
      <div class="left-out">
        <h3>"Contacts left out"</h3>
        <LeftOutList left_out={preview.left_out} format={format} snapshot={snapshot}/>
      </div>
    }
    if not preview.new.is_empty() {
      <div class="new">
        <h3>"New contacts"</h3>
        <EntryList label="New contacts" entries={preview.new} others={others}/>
      </div>
    }
  </div>
}

data EntryRow { position: Int, entry: Entry }

EntryRow is fields.Fields

const entry_columns = [
  column("entry.at", "Time"),
  column("entry.worked", "Callsign"),
  column("entry.sent", "Sent"),
  column("entry.heard", "Heard"),
]

view EntryList(label: Str, entries: List<Entry>, others: OtherStations) {
  live rows =
    List.filled_by(entries.size, position => EntryRow { position, entry: entries[position] })
  live table = data_table.table(@rows, row => "{row.position}", entry_columns)

  <data_table.Table table={@table} label={label} cards={false}>
    view cell(row, field) {
      <EntryCell entry={row.entry} field={field}/>
      if field == "entry.worked" and not others.has_entered(row.entry.worked) {
        <UnknownStation/>
      }
    }
  </data_table.Table>
  if @table.page_count > 1 { <data_table.Footer table={@table}/> }
}

data MistimedRow { position: Int, entry: Entry, in_file: Moment }

MistimedRow is fields.Fields

const mistimed_columns = [
  column("entry.worked", "Contact"),
  column("entry.at", "Your log"),
  column("in_file", "The file"),
]

view MistimedList(mistimed: List<Mistimed>) {
  live rows = List.filled_by(mistimed.size, position => MistimedRow {
    position,
    entry: mistimed[position].entry,
    in_file: mistimed[position].in_file,
  })

  live table = data_table.table(@rows, row => "{row.position}", mistimed_columns)

  <data_table.Table table={@table} label="In your log at another time" cards={false}>
    view cell(row, field) {
      if field == "in_file" {
        <span class="figure">{utc.clock(row.in_file)}</span>
      } else {
        <EntryCell entry={row.entry} field={field}/>
      }
      if field == "entry.worked" {
        <div class="muted">
          "sent {serial_text(row.entry.sent)}, heard {serial_text(row.entry.heard)}"
        </div>
      }
    }
  </data_table.Table>
  if @table.page_count > 1 { <data_table.Footer table={@table}/> }
}

data LeftOutRow { place: Int, reason: Reason }

LeftOutRow is fields.Fields

view LeftOutList(left_out: List<LeftOut>, format: Format, snapshot: Snapshot) {
  live rows = left_out.map(it => LeftOutRow { place: it.place, reason: it.reason })
  live columns = [
    column("place", if format is :cabrillo { "Line" } else { "Record" }),
    column("why", "Why", cell_class: "wrap", has_data: false),
  ]
  live table = data_table.table(@rows, row => "{row.place}", @columns)

  <data_table.Table table={@table} label="Contacts left out" cards={false}>
    view cell(row, field) {
      if field == "place" { "{row.place}" } else { {explained(row.reason, snapshot)} }
    }
  </data_table.Table>
  if @table.page_count > 1 { <data_table.Footer table={@table}/> }
}

fn explained(reason: Reason, snapshot: Snapshot) -> Text {
  match reason {
    :unreadable => "It can't be read."
    :lacks(part) => "It has no {part.label}."
    :bad_call => "The other station's callsign isn't valid."
    :bad_number(part) => "The {part.label} isn't from 1 to {max_serial}."
    :bad_time(:outside_contest, at) =>
      "{dated(at)} is outside the contest, {schedule(snapshot.details)}."
    :bad_time(:yet_to_come, at) =>
      "{dated(at)} hasn't come yet. It's {utc.clock(snapshot.now)} UTC now."
    :other_station(call) => "It was made under another callsign, {call.first_bytes(20)}."
    :own_call => "It's a contact with your own callsign."
  }
}

fn dated(at: Moment) -> Text { "{utc.clock(at)} on {locale.moment_date(at, zone: "UTC")}" }
