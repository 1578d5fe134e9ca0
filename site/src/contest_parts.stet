// How a contest is described, on whichever screen it appears.
import locale
import ../../share/contest { Contest, Details, Phase }
import ./clock

table phase_label(phase: Phase) -> Str {
  :upcoming => "Coming up"
  :on_air   => "On the air"
  :logs_due => "Logs due"
  :closed   => "Final"
}

pub view PhaseBadge(contest: Contest) {
  phase = clock.phase_of(contest) else return

  <span
    class="badge phase"
    class.danger={phase is :on_air}
    class.warning={phase is :logs_due}
    class.primary={phase is :upcoming}
    class.on-air={phase is :on_air}
  >
    {phase_label(phase)}
  </span>
}

pub fn schedule(details: Details) -> Text {
  "{locale.moment_date(details.starts, zone: "UTC")} · {details.hours()}"
}

// A contest's title and hours, with the screen's buttons beside them.
pub view ContestHeader(contest: Contest, children: view()) {
  <header>
    <hgroup>
      <div class="row"><h1>{contest.details.title}</h1><PhaseBadge contest={contest}/></div>
      <p>{schedule(contest.details)}</p>
    </hgroup>
    children()
  </header>
}

pub view Briefing(details: Details) {
  <section class="briefing">
    <h2>"About this contest"</h2>
    if not details.notes.is_blank() { <p class="notes">{details.notes}</p> }
    <p class="muted">
      "In your time zone, the start is {locale.date_time(details.starts)}. "
      "Two entries pair if their times are at most {details.tolerance.with_noun("minute", "minutes")} apart."
    </p>
  </section>
}
