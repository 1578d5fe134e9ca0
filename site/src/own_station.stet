// Entering a contest, and what an operator can do to their station afterward.
import editing { Draft }
import icons { Icon }
import widgets/dialog
import widgets/menus
import ../../share/callsign { Callsign }
import ../../src/departures { Departure }
import ../../src/stations { ListedStation }
import ./layout { Field }

pub view EnterCard(contest_id: Int, usual_call: Text, left: List<Departure>) {
  <div class="card stack enter">
    <h2>"Enter this contest"</h2>
    if left.first_where(it => it.is_mine) is some(mine) and mine.how is :taken_out(manager) {
      <p class="alert warning" role="alert">
        "Your station {mine.station.call} was taken out by {manager}. Your log is kept, and comes back if you enter again."
      </p>
    }
    <p class="muted">
      "Give the callsign that you'll use on the air. The other stations have to log exactly that."
    </p>
    // allow(unchecked-edit): the usual callsign is only a suggestion.
    <form on.submit={await Server.stations.enter(contest_id, form)}>
      <Field label="Your callsign" class="call-input" name="call" value={usual_call} required/>
      <button class="primary">"Enter the contest"</button>
    </form>
  </div>
}

// The heading of the operator's own log, with what they can do to their station.
pub view StationBar(contest_id: Int, mine: ListedStation) {
  var is_correcting = false

  fn withdraw() {
    detail = "Nobody's contacts with you will score. Your log is kept, in case you enter again."
    if await dialog.confirm(
      "Withdraw {mine.station.call}?",
      detail: detail,
      accept: "Withdraw",
      is_destructive: true,
    ) {
      await Server.stations.withdraw(contest_id)
    }
  }

  <header class="station-bar">
    <h2>"Log of " <span class="call">{mine.station.call}</span></h2>
    <label>
      <input
        type="checkbox"
        role="switch"
        checked={
          Server.stations.set_finished.pending_for(contest_id)?.is_finished else mine.is_finished
        }
        on.change={Server.stations.set_finished(contest_id, checked)}
      />
      "My log is finished"
    </label>
    <menus.Menu class="ghost icon" aria-label="Station options">
      view label() { <Icon name={icons.ellipsis}/> }
      <menus.MenuItem on.click={@is_correcting = true}>"Correct my callsign"</menus.MenuItem>
      <menus.MenuItem on.click={await withdraw()}>"Withdraw my station"</menus.MenuItem>
    </menus.Menu>
  </header>
  if @is_correcting {
    <CallDialog contest_id={contest_id} call={mine.station.call} on.close={@is_correcting = false}/>
  }
}

view CallDialog(contest_id: Int, call: Callsign, on.close) {
  var draft = Draft.of(callsign.as_typed(call))

  <dialog.Dialog aria-label="Correct my callsign" on.close={on.close()}>
    <form
      edits={edit @draft}
      key={contest_id}
      on.submit={
        await Server.stations.correct_call(contest_id, form)
        on.close()
      }
    >
      <h2>"Correct my callsign"</h2>
      <Field label="Your callsign" class="call-input" value={edit @draft} required/>
      <footer>
        <button class="primary">"Save"</button>
        <button type="button" on.click={on.close()}>"Cancel"</button>
      </footer>
    </form>
  </dialog.Dialog>
}
