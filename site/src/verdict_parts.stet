// How verdicts are shown, on whichever screen they appear.
import icons { Icon }
import ../../share/checked_log { Standing, Tally, Verdict }

pub table verdict_label(verdict: Verdict) -> Str {
  :scored    => "Scored"
  :missing   => "Missing"
  :miscopied => "Miscopied"
  :repeated  => "Repeated"
}

// Each verdict has a shape as well as a color.
pub view VerdictIcon(verdict: Verdict) {
  match verdict {
    :scored => <Icon name={icons.check}/>
    :missing => <Icon name={icons.circle_help}/>
    :miscopied => <Icon name={icons.x}/>
    :repeated => <Icon name={icons.repeat}/>
  }
}

pub view VerdictBadge(verdict: Verdict) {
  <span class="badge verdict-{verdict.name}">
    <VerdictIcon verdict={verdict}/>{verdict_label(verdict)}
  </span>
}

// A log's entries side by side, on a scale where `longest` entries fill the bar.
pub view TallyBar(tally: Tally, longest: Int) {
  <span class="tally-bar" aria-hidden="true">
    for verdict in Verdict.all if tally.of(verdict) > 0 {
      <span
        class="verdict-{verdict.name}"
        style.width="{tally.of(verdict) * 100 / longest}%"
      ></span>
    }
  </span>
}

pub view Scorecard(standing: Standing, station_count: Int) {
  <dl class="stats scorecard">
    <div><dt>"Place"</dt><dd>"{standing.place} of {station_count}"</dd></div>
    for verdict in Verdict.all {
      <div class="verdict-{verdict.name}">
        <dt>
          <VerdictIcon verdict={verdict}/>
          {if verdict is :scored { "Points" } else { verdict_label(verdict) }}
        </dt>
        <dd>"{standing.tally.of(verdict)}"</dd>
      </div>
    }
  </dl>
}
