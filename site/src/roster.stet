// Who has entered a contest.
import calls
import icons { Icon }
import widgets/dialog
import ../../src/manage
import ../../src/stations { ListedStation }

// `worked` has the callsigns in the viewer's own log.
pub view Roster(contest_id: Int, roster: List<ListedStation>, worked: Set<Text>, is_manager: Bool) {
  <section class="roster">
    <h2>{roster.size.with_noun("station", "stations")}</h2>
    if roster.is_empty() { <p class="muted">"Nobody has entered yet."</p> }
    <ul class="list" tabindex="-1">
      for listed in roster key listed.station.call {
        <li>
          <div>
            <span class="call">{listed.station.call}</span>
            <small>
              {listed.station.operator}
              if listed.is_finished { " · log finished" }
            </small>
          </div>
          if listed.is_mine {
            <span class="badge">"You"</span>
          } else if worked.has(listed.station.call) {
            <span class="badge success"><Icon name={icons.check}/>"Worked"</span>
          }
          if is_manager and not listed.is_mine {
            <RemoveButton contest_id={contest_id} station={listed.station}/>
          }
        </li>
      }
    </ul>
  </section>
}

view RemoveButton(contest_id: Int, station: stations.Station) {
  live decision = calls.deciding_on(station)

  <button
    class="ghost icon small"
    aria-label="Take out {station.call}"
    on.click={
      detail = "Unless {station.operator} enters again, nobody's contacts with it will score."
      if await dialog.confirm(
        "Take out {station.call}?",
        detail: detail,
        accept: "Take out",
        is_destructive: true,
      ) {
        await Server.manage.remove_station(contest_id, @decision.seen)
      }
    }
  >
    <Icon name={icons.x}/>
  </button>
}
