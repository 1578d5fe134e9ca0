// How a contest is described, on whichever screen it appears.
import locale
import ../../share/contest { Contest, Details, Phase }
import ./clock

table phase_label(phase: Phase) -> Str {
  :upcoming => "Coming up"
  :on_air   => "On the air"
  :logs_due => "Logs due"
  :closed   => "Final"
}

pub view PhaseBadge(contest: Contest) {
  live phase = contest.phase(clock.now)

  <span
    class="badge phase"
    class.danger={@phase is :on_air}
    class.warning={@phase is :logs_due}
    class.primary={@phase is :upcoming}
    class.on-air={@phase is :on_air}
  >
    {phase_label(@phase)}
  </span>
}

pub fn schedule(details: Details) -> Text {
  "{locale.moment_date(details.starts, zone: "UTC")} · {details.hours()}"
}
