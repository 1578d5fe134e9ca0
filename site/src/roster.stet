// Who has entered a contest, and the operator's own station.
import calls
import icons { Icon }
import widgets/dialog
import widgets/menus
import ../../src/manage
import ../../src/stations { ListedStation }
import ./layout { Field }

// `worked` has the callsigns in the viewer's own log.
pub view Roster(contest_id: Int, roster: List<ListedStation>, worked: Set<Text>, is_manager: Bool) {
  <section class="roster">
    <h2>{roster.size.with_noun("station", "stations")}</h2>
    if roster.is_empty() { <p class="muted">"Nobody has entered yet."</p> }
    <ul class="list" tabindex="-1">
      for listed in roster key listed.station.call {
        <li>
          <div>
            <span class="call">{listed.station.call}</span>
            <small>
              {listed.station.operator}
              if listed.is_finished { " · log finished" }
            </small>
          </div>
          if listed.is_mine {
            <span class="badge">"You"</span>
          } else if worked.has(listed.station.call) {
            <span class="badge success"><Icon name={icons.check}/>"Worked"</span>
          }
          if is_manager and not listed.is_mine {
            <RemoveButton contest_id={contest_id} station={listed.station}/>
          }
        </li>
      }
    </ul>
  </section>
}

view RemoveButton(contest_id: Int, station: stations.Station) {
  live decision = calls.deciding_on(station)

  <button
    class="ghost icon small"
    aria-label="Take out {station.call}"
    on.click={
      detail = "Unless {station.operator} enters again, nobody's contacts with it will score."
      if await dialog.confirm(
        "Take out {station.call}?",
        detail: detail,
        accept: "Take out",
        is_destructive: true,
      ) {
        await Server.manage.remove_station(contest_id, @decision.seen)
      }
    }
  >
    <Icon name={icons.x}/>
  </button>
}

pub view EnterCard(contest_id: Int, usual_call: Text) {
  <div class="card stack enter">
    <h2>"Enter this contest"</h2>
    <p class="muted">
      "Give the callsign that you'll use on the air. The other stations have to log exactly that."
    </p>
    <form on.submit={await Server.stations.enter(contest_id, form)}>
      <CallField value={usual_call}/>
      <button class="primary">"Enter the contest"</button>
    </form>
  </div>
}

view CallField(value: Text) {
  <Field
    label="Your callsign"
    class="call-input"
    name="call"
    value={value}
    required
    autocomplete="off"
    spellcheck="false"
  />
}

// The heading of the operator's own log, with what they can do to their station.
pub view StationBar(contest_id: Int, mine: ListedStation) {
  var is_renaming = false

  fn withdraw() {
    detail = "Nobody's contacts with you will score. Your log is kept, in case you enter again."
    if await dialog.confirm(
      "Withdraw {mine.station.call}?",
      detail: detail,
      accept: "Withdraw",
      is_destructive: true,
    ) {
      await Server.stations.withdraw(contest_id)
    }
  }

  <header class="station-bar">
    <h2>"Log of " <span class="call">{mine.station.call}</span></h2>
    <label>
      <input
        type="checkbox"
        role="switch"
        checked={
          Server.stations.set_finished.pending_for(contest_id)?.is_finished else mine.is_finished
        }
        on.change={Server.stations.set_finished(contest_id, checked)}
      />
      "My log is finished"
    </label>
    <menus.Menu class="ghost icon" aria-label="Station options">
      view label() { <Icon name={icons.ellipsis}/> }
      <menus.MenuItem on.click={@is_renaming = true}>"Correct my callsign"</menus.MenuItem>
      <menus.MenuItem on.click={await withdraw()}>"Withdraw my station"</menus.MenuItem>
    </menus.Menu>
  </header>
  if @is_renaming {
    <RenameDialog contest_id={contest_id} call={mine.station.call} on.close={@is_renaming = false}/>
  }
}

view RenameDialog(contest_id: Int, call: Text, on.close) {
  <dialog.Dialog aria-label="Correct my callsign" on.close={on.close()}>
    <form
      on.submit={
        await Server.stations.enter(contest_id, form)
        on.close()
      }
    >
      <h2>"Correct my callsign"</h2>
      <CallField value={call}/>
      <footer>
        <button class="primary">"Save"</button>
        <button type="button" on.click={on.close()}>"Cancel"</button>
      </footer>
    </form>
  </dialog.Dialog>
}
