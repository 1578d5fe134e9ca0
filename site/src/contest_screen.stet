// One contest.
import icons { Icon }
import ../../src/account
import ../../src/contests
import ./contest_parts { Briefing, ContestHeader }
import ./layout { Shell }

view ContestScreen(id: Int) at "/contests/{id}" in Shell {
  live me = await Server.account.me()
  live contest = await Server.contests.one(id)

  <title>{@contest.details.title}</title>
  <main class="flow">
    <ContestHeader contest={@contest}>
      if @me.is_manager {
        <a class="button ghost" href="/contests/{id}/edit">
          <Icon name={icons.pencil}/>"Edit contest"
        </a>
      }
    </ContestHeader>
    <Briefing details={@contest.details}/>
  </main>
}
