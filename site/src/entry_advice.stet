// The line below the entry form's fields.
import ../../share/callsign
import ../../share/contest { Contest }
import ../../share/entry { LoggedEntry }
import ../../share/utc
import ./clock
import ./other_stations { OtherStations }
import ./tries { Try }

// `call` is the callsign in the form, and `last_saved` is the contact that the form last sent.
pub view Advice(
  contest: Contest,
  log: List<LoggedEntry>,
  others: OtherStations,
  call: Text,
  is_typing_call: Bool,
  last_saved: Try?,
) {
  live phase = clock.phase_of(contest)
  live earlier = log.last_where(it => it.entry.worked == call)?.entry.at

  // Part of an entered callsign may only be unfinished, until its box has been left.
  live may_be_unfinished = is_typing_call and not others.containing(call).is_empty()
  live is_unknown =
    callsign.is_callsign(call) and not others.has_entered(call) and not @may_be_unfinished

  <p class="advice" role="status">
    if @is_unknown or @earlier is not none {
      if @is_unknown {
        <span class="warning">"No other station has entered as {call}. Check the callsign."</span>
      }
      if @earlier is some(at) {
        <span class="warning">
          "You logged {call} at {utc.clock(at)}. A station scores only once."
        </span>
      }
    } else if call.is_empty() and last_saved is some(saved) and saved.is_in(log) {
      <span class="success">"Logged {saved.call()}."</span>
    } else if @phase == :upcoming {
      "You can log contacts from {utc.clock(contest.details.starts)} UTC on the day."
    } else if @phase == :logs_due {
      "The contest is over. Until the logs close, you can still add a contact with its time."
    } else {
      "Type a callsign, Space, the number you heard, and Enter. Escape starts over."
    }
  </p>
}
