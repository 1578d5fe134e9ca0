// The first screen, with the contests that are open and those that are over.
import icons { Icon }
import locale
import ../../src/account
import ../../src/contests { ListedContest }
import ./contest_parts { PhaseBadge, schedule }
import ./layout { Shell }
import ./past_contests { PastContests }
import ./welcome { HowItWorks }

view ContestsScreen() at "/" in Shell {
  live me = await Server.account.me()
  live listed = await Server.contests.list()
  live open = @listed.filter(it => it.contest.closed_at is none).reversed()
  live past = @listed.filter(it => it.contest.closed_at is not none)

  <title>"Contests"</title>
  <main class="flow">
    <header>
      <h1>"Contests"</h1>
      if @me.is_manager {
        <a class="button primary" href="/announce"><Icon name={icons.plus}/>"Announce a contest"</a>
      }
    </header>
    if @open.is_empty() {
      <p class="empty">"No contest is coming up."</p>
    }
    <ul class="contest-cards">
      for item in @open key item.contest.id { <ContestCard listed={item}/> }
    </ul>
    if not @past.is_empty() { <PastContests past={@past}/> }
    <section>
      <h2>"How it works"</h2>
      <HowItWorks/>
    </section>
  </main>
}

view ContestCard(listed: ListedContest) {
  live contest = listed.contest

  <li class="card stack">
    <div class="row">
      <h2><a href="/contests/{@contest.id}">{@contest.details.title}</a></h2>
      <PhaseBadge contest={@contest}/>
    </div>
    <p class="muted">
      {schedule(@contest.details)}
      if locale.utc_offset(@contest.details.starts) != 0s {
        <br/>"Starts {locale.date_time(@contest.details.starts)}, your time"
      }
    </p>
    <p class="row">
      <span>{listed.station_count.with_noun("station", "stations")}</span>
      if listed.my_call is some(call) {
        <span>"You're in as " <span class="call">{call}</span></span>
      } else {
        <span class="primary">"Enter →"</span>
      }
    </p>
  </li>
}
