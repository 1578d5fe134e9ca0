// The manager's button that closes a contest's logs.
import calls
import icons { Icon }
import locale
import widgets/dialog
import ../../share/contest { Contest }
import ../../src/closing { Closing }
import ../../src/departures { Departure }
import ../../src/stations { ListedStation }
import ./clock
import ./server_clock

pub view CloseButton(contest: Contest, roster: List<ListedStation>, left: List<Departure>) {
  live unfinished = roster.filter(it => not it.is_finished).map(it => it.station.call)
  live decision = calls.deciding_on(Closing {
    contest,
    unfinished: @unfinished,
    left: left.map(it => it.station),
  })

  // The decision outlasts the button, which goes for a moment if the device sleeps during the
  // question.
  if clock.phase_of(contest) is some(:on_air | :logs_due) {
    <button
      on.click={
        now = await server_clock.fresh_time()
        detail = warning(@decision.seen.value, now)
        if await dialog.confirm(
          "Close the logs?",
          detail: detail,
          accept: "Close and score",
          is_destructive: true,
        ) {
          await Server.closing.close(@decision.seen)
        }
      }
    >
      <Icon name={icons.lock}/>"Close the logs"
    </button>
  }
}

fn warning(closing: Closing, now: Moment) -> Text {
  var text = ""
  if closing.contest.phase(now) is not :logs_due { text += "The contest is still on the air. " }
  if not closing.unfinished.is_empty() {
    text += "{locale.list(closing.unfinished.map(call => Text(call)))} may still be logging. "
  }

  if not closing.left.is_empty() {
    named = locale.list(closing.left.map(it => "{it.call} ({it.operator})"))
    text += "{named} left the contest, and won't be ranked. "
  }

  text + "Everyone will see the standings and every log, and no log can be changed again."
}
