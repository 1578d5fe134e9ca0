// The contests whose logs are closed, with who won each.
import fields
import locale
import extra/data_table { column }
import ../../src/contests { ListedContest }

data PastRow { id: Int, title: Text, starts: Moment, stations: Int, winners: Text, my_place: Int? }

PastRow is fields.Fields

const columns = [
  column("title", "Contest"),
  column("starts", "Date"),
  column("winners", "Won by", cell_class: "call wrap"),
  column("stations", "Stations"),
  column("my_place", "Your place"),
]

pub view PastContests(past: List<ListedContest>) {
  live rows = past.map(it => PastRow {
    id: it.contest.id,
    title: it.contest.details.title,
    starts: it.contest.details.starts,
    stations: it.station_count,
    winners: it.winners.join(", "),
    my_place: it.my_place,
  })

  live table = data_table.table(@rows, row => "{row.id}", columns)

  <section>
    <h2>"Results"</h2>
    <data_table.Table table={@table} label="Results" class="past">
      view cell(row, field) {
        match field {
          "title" => <a class="row-link" href="/contests/{row.id}">{row.title}</a>
          "starts" => "{locale.moment_date(row.starts, zone: "UTC")}"
          else => "{@table.cell_text(row, field)}"
        }
      }
    </data_table.Table>
    if @table.page_count > 1 { <data_table.Footer table={@table}/> }
  </section>
}
