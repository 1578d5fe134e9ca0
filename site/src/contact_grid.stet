// Who worked whom, with a row for each station's log and a column for each station that it could
// have logged.
import ../../share/checked_log { Verdict }
import ../../src/results
import ./verdict_parts { VerdictIcon, verdict_label }

pub view ContactGrid(contest_id: Int, station_count: Int) {
  live loaded = Server.results.grid(contest_id)

  if @loaded is some(grid) and grid.size > 1 {
    <section class="wide">
      <h2>"Who worked whom"</h2>
      <p class="muted">
        "Each row is a station's log, and shows how its contact with each other station turned out."
        if grid.size < station_count { " These are the first {grid.size} in the standings." }
      </p>
      <div class="contact-grid" tabindex="0" role="region" aria-label="Who worked whom">
        <table>
          <thead>
            <tr>
              <td></td>
              for row in grid { <th scope="col"><span class="call">{row.call}</span></th> }
            </tr>
          </thead>
          <tbody>
            for i, row in grid {
              <tr>
                <th scope="row" class="call">{row.call}</th>
                for j, outcome in row.outcomes key j {
                  <td class.self={i == j}>
                    if outcome is some(verdict) {
                      <Mark verdict={verdict} contact="{row.call} with {grid[j].call}"/>
                    }
                  </td>
                }
              </tr>
            }
          </tbody>
        </table>
      </div>
      <p class="row legend">
        for verdict in Verdict.all if verdict is not :repeated {
          <verdict_parts.VerdictBadge verdict={verdict}/>
        }
      </p>
    </section>
  }
}

view Mark(verdict: Verdict, contact: Str) {
  live label = "{contact}: {verdict_label(verdict)}"

  <span class="verdict-{verdict.name}" role="img" aria-label={@label} title={@label}>
    <VerdictIcon verdict={verdict}/>
  </span>
}
