// One contest. While it's open, an operator enters it and keeps their log here, and afterward this
// has the results.
import icons { Icon }
import ../../share/contest { Contest }
import ../../share/entry { LoggedEntry }
import ../../src/account
import ../../src/contests
import ../../src/departures { Departure }
import ../../src/logs
import ../../src/results
import ../../src/stations { ListedStation }
import ./close_button { CloseButton }
import ./contact_grid { ContactGrid }
import ./contest_parts { Briefing, ContestHeader }
import ./departure_list { DepartureList }
import ./entry_form { EntryForm }
import ./file_buttons { FileButtons }
import ./layout { Shell }
import ./log_table { LogTable }
import ./other_stations { OtherStations }
import ./own_station { EnterCard, StationBar }
import ./roster { Roster }
import ./standings { Standings }
import ./upload_dialog { UploadDialog }

view ContestScreen(id: Int) at "/contests/{id}" in Shell {
  live me = await Server.account.me()
  live contest = await Server.contests.one(id)
  live entered = await Server.stations.roster(id)
  live left = await Server.departures.list(id)
  live usual_call = await Server.stations.usual_call()
  live log = await Server.logs.mine(id)
  live ranking = await Server.results.standings(id)
  live is_closed = @contest.closed_at is not none
  live others = OtherStations(@entered)
  var chosen_file: File? = none

  <title>{@contest.details.title}</title>
  <main class="flow">
    <ContestHeader contest={@contest}>
      if @me.is_manager and not @is_closed {
        <a class="button ghost" href="/contests/{id}/edit">
          <Icon name={icons.pencil}/>"Edit contest"
        </a>
        <CloseButton contest={@contest} roster={@entered} left={@left}/>
      }
    </ContestHeader>
    if @is_closed {
      <Standings contest_id={id} ranking={@ranking}/>
      <DepartureList left={@left}/>
      <div class="columns">
        <ContactGrid contest_id={id} station_count={@ranking.size}/>
        <Briefing details={@contest.details}/>
      </div>
    } else {
      <Desk
        contest={@contest}
        entered={@entered}
        left={@left}
        log={@log}
        others={@others}
        usual_call={@usual_call}
        is_manager={@me.is_manager}
        on.choose_file={@chosen_file = value}
      />
    }
    // This outlasts the desk, to say why it's refused if the logs close or the station leaves.
    if @chosen_file is some(file) {
      <UploadDialog contest_id={id} file={file} others={@others} on.close={@chosen_file = none}/>
    }
  </main>
}

view Desk(
  contest: Contest,
  entered: List<ListedStation>,
  left: List<Departure>,
  log: List<LoggedEntry>,
  others: OtherStations,
  usual_call: Text,
  is_manager: Bool,
  on.choose_file: File,
) {
  live worked = Set.of(log.map(logged => Text(logged.entry.worked)))

  <div class="desk">
    <div class="stack">
      if entered.first_where(it => it.is_mine) is some(mine) {
        <StationBar contest_id={contest.id} mine={mine}/>
        <EntryForm contest={contest} log={log} others={others}/>
        <FileButtons contest_id={contest.id} on.choose={on.choose_file(value)}/>
        <LogTable contest_id={contest.id} log={log} others={others}/>
      } else {
        <EnterCard contest_id={contest.id} usual_call={usual_call} left={left}/>
      }
    </div>
    <aside class="stack">
      <Briefing details={contest.details}/>
      <Roster contest_id={contest.id} roster={entered} worked={@worked} is_manager={is_manager}/>
    </aside>
  </div>
}
