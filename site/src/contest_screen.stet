// One contest, where an operator enters it and keeps their log.
import icons { Icon }
import ../../src/account
import ../../src/contests
import ../../src/logs
import ../../src/stations
import ./contest_parts { Briefing, ContestHeader }
import ./entry_form { EntryForm }
import ./layout { Shell }
import ./log_table { LogTable }
import ./roster { EnterCard, Roster, StationBar }

view ContestScreen(id: Int) at "/contests/{id}" in Shell {
  live me = await Server.account.me()
  live contest = await Server.contests.one(id)
  live entered = await Server.stations.roster(id)
  live usual_call = await Server.stations.usual_call()
  live log = await Server.logs.mine(id)
  live other_calls = @entered.filter(it => not it.is_mine).map(it => Text(it.station.call))
  live worked = Set.of(@log.map(logged => Text(logged.entry.worked)))

  <title>{@contest.details.title}</title>
  <main class="flow">
    <ContestHeader contest={@contest}>
      if @me.is_manager {
        <a class="button ghost" href="/contests/{id}/edit">
          <Icon name={icons.pencil}/>"Edit contest"
        </a>
      }
    </ContestHeader>
    <div class="desk">
      <div class="stack">
        if @entered.first_where(it => it.is_mine) is some(mine) {
          <StationBar contest_id={id} mine={mine}/>
          <EntryForm contest={@contest} log={@log} other_calls={@other_calls}/>
          <LogTable contest_id={id} log={@log} other_calls={@other_calls}/>
        } else {
          <EnterCard contest_id={id} usual_call={@usual_call}/>
        }
      </div>
      <aside class="stack">
        <Briefing details={@contest.details}/>
        <Roster contest_id={id} roster={@entered} worked={@worked} is_manager={@me.is_manager}/>
      </aside>
    </div>
  </main>
}
