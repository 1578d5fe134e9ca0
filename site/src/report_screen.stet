// One station's checked log, with the reason for each verdict.
import browser
import csv
import fields
import icons { Icon }
import extra/data_table { FilterOption, column }
import ../../share/entry { Entry, serial_text }
import ../../share/checked_log { Verdict }
import ../../share/utc
import ../../src/contests
import ../../src/departures { Departure }
import ../../src/results { Report }
import ./entry_parts { EntryCell }
import ./layout { Shell }
import ./reasons
import ./verdict_parts { Scorecard, VerdictBadge, verdict_label }

// The table sorts by the entry's time and numbers, but searches `figures`, which has them as shown.
data ReportRow { position: Int, entry: Entry, figures: Text, verdict: Verdict, reason: Text }

ReportRow is fields.Fields

const verdict_options =
  Verdict.all.map(it => FilterOption { value: it.name, label: verdict_label(it) })

const columns = [
  column("entry.worked", "Callsign", also_shows: ["figures"]),
  column("entry.at", "Time", searchable: false),
  column("entry.sent", "Sent", searchable: false),
  column("entry.heard", "Heard", searchable: false),
  column("verdict", "Result", options: verdict_options, cell_class: "card-top"),
  column("reason", "Why", sortable: false, cell_class: "wrap"),
]

view ReportScreen(id: Int, call: Text) at "/contests/{id}/logs/{call}" in Shell {
  live contest = await Server.contests.one(id)
  live report = await Server.results.report(id, call)
  live ranking = await Server.results.standings(id)
  live left = await Server.departures.list(id)
  live standing = @report.ranked.standing
  live rows = rows_of(@report, @contest.details.tolerance, @left)
  live table = data_table.table(@rows, row => "{row.position}", columns)

  <title>"{@standing.call} in {@contest.details.title}"</title>
  <main class="flow">
    <header>
      <hgroup>
        <p>
          <a class="back" href="/contests/{id}">
            <Icon name={icons.arrow_left}/>{@contest.details.title}
          </a>
        </p>
        <h1>"Checked log of " <span class="call">{@standing.call}</span></h1>
        <p>{@report.ranked.operator}</p>
      </hgroup>
      <button
        class="ghost"
        on.click={Files.download(File([as_csv(@rows)], "{@standing.call}.csv"))}
      >
        <Icon name={icons.download}/>"Download"
      </button>
    </header>
    <Scorecard standing={@standing} station_count={@ranking.size}/>
    <div class="row">
      <data_table.Search table={@table}/>
      <data_table.Filter table={@table} field="verdict"/>
    </div>
    <data_table.Table
      table={@table}
      label="Checked log"
      class="report"
      empty="This station logged no contacts."
    >
      view cell(row, field) {
        match field {
          "entry.worked" if @ranking.any(it => it.standing.call == row.entry.worked) => <a
            class="call"
            href="/contests/{id}/logs/{row.entry.worked}"
          >
            {row.entry.worked}
          </a>
          "verdict" => <VerdictBadge verdict={row.verdict}/>
          "reason" => <span class.muted={row.verdict is :scored}>{row.reason}</span>
          else => <EntryCell entry={row.entry} field={field}/>
        }
      }
    </data_table.Table>
    if @table.page_count > 1 { <data_table.Footer table={@table}/> }
  </main>
}

fn rows_of(report: Report, tolerance: Int, left: [Departure]) -> List<ReportRow> {
  whom: Text = if report.ranked.is_mine { "you" } else { report.ranked.standing.call }
  left_calls = Set.of(left.map(it => it.station.call))
  List.filled_by(report.log.size, position => {
    checked = report.log[position]
    Entry { at, worked: _, sent, heard } = checked.entry
    ReportRow {
      position,
      entry: checked.entry,
      figures: "{utc.clock(at)} {serial_text(sent)} {serial_text(heard)}",
      verdict: checked.finding.verdict(),
      reason: reasons.reason(checked, whom, tolerance, left_calls),
    }
  })
}

fn as_csv(rows: [ReportRow]) -> Text {
  var sheet = csv.Writer.for_programs(',')
  sheet.write_row(["Time (UTC)", "Callsign", "Sent", "Heard", "Result", "Why"])
  for row in rows {
    Entry { at, worked, sent, heard } = row.entry
    sheet.write_row([
      utc.clock(at),
      Text(worked),
      "{sent}",
      "{heard}",
      row.verdict.name,
      row.reason,
    ])
  }

  sheet.take_text()
}
