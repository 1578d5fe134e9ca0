// A closed contest's standings, with the viewer's own result first.
import fields
import icons { Icon }
import extra/data_table { column }
import ../../src/results { Ranked }
import ./verdict_parts { Scorecard, TallyBar }

data StandingRow { ranked: Ranked }

StandingRow is fields.Fields

const columns = [
  column("ranked.standing.place", "Place", width: 72),
  column("ranked.standing.call", "Station"),
  column("bar", "Log", has_data: false),
  column("ranked.standing.tally.scored", "Points", cell_class: "points"),
  column("ranked.standing.tally.missing", "Missing"),
  column("ranked.standing.tally.miscopied", "Miscopied"),
  column("ranked.standing.tally.repeated", "Repeated"),
]

pub view Standings(contest_id: Int, ranking: List<Ranked>) {
  live rows = ranking.map(ranked => StandingRow { ranked })
  live table = data_table.table(@rows, row => Text(row.ranked.standing.call), columns)
  live longest = ranking.map(it => it.standing.tally.logged()).max() else 0

  if ranking.first_where(it => it.is_mine) is some(mine) {
    <div class="card stack">
      <header class="station-bar">
        <h2>"Your result as " <span class="call">{mine.standing.call}</span></h2>
        <a class="button primary" href="/contests/{contest_id}/logs/{mine.standing.call}">
          "See your checked log"
        </a>
      </header>
      <Scorecard standing={mine.standing} station_count={ranking.size}/>
    </div>
  }
  <section>
    <h2>"Standings"</h2>
    <data_table.Table
      table={@table}
      label="Standings"
      class="standings"
      cards={false}
      empty="No station took part."
    >
      view cell(row, field) {
        standing = row.ranked.standing
        match field {
          "ranked.standing.place" => <span class="place">
            if standing.place == 1 and standing.tally.scored > 0 { <Icon name={icons.trophy}/> }
            "{standing.place}"
          </span>
          "ranked.standing.call" => <StationLink contest_id={contest_id} ranked={row.ranked}/>
          "bar" => <TallyBar tally={standing.tally} longest={@longest}/>
          else => "{@table.cell_text(row, field)}"
        }
      }
    </data_table.Table>
    if @table.page_count > 1 { <data_table.Footer table={@table}/> }
  </section>
}

view StationLink(contest_id: Int, ranked: Ranked) {
  <a
    class="row-link call"
    class.mine={ranked.is_mine}
    href="/contests/{contest_id}/logs/{ranked.standing.call}"
  >
    {ranked.standing.call}
  </a>
  <span class="operator muted">" {ranked.operator}"</span>
}
