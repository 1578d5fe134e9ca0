// Puts each of the check's findings into words.
import ../../share/callsign { Callsign }
import ../../share/entry { serial_text }
import ../../share/checked_log { CheckedEntry }
import ../../share/utc

// `whom` is the log's own station: "you" for its operator, and otherwise its callsign.
// `left` has the callsigns of the stations that left the contest.
pub fn reason(checked: CheckedEntry, whom: Str, tolerance: Int, left: Set<Callsign>) -> Text {
  ours = checked.entry
  them = ours.worked
  match checked.finding {
    :confirmed(theirs) if theirs.heard == ours.sent => "Both logs agree."
    :confirmed(theirs) => "{them} miscopied {serial_text(ours.sent)} as {serial_text(theirs.heard)}, which costs only them."
    :misheard(theirs) =>
      "{them} sent {serial_text(theirs.sent)}, but {whom} logged {serial_text(ours.heard)}."
    :repeat_of(at) => "Only one contact with {them} counts, and that's the one at {utc.clock(at)}."
    :no_log if left.has(them) => "{them} left the contest, so there's no log to compare."
    :no_log => "No station took part as {them}, so there's no log to compare."
    :not_in_log => "{them} didn't log {whom}."
    :too_far_apart(theirs) => {
      minutes = (theirs.at - ours.at).abs() / 1m
      "{them} logged {whom} at {utc.clock(theirs.at)}. That's {minutes} minutes away, and the limit is {tolerance}."
    }
    :paired_elsewhere(theirs) =>
      "{them} logged {whom} at {utc.clock(theirs.at)}, but that pairs with another entry here."
    :wrong_call_here(station, theirs) => "This was probably {station}, who logged {whom} at {utc.clock(theirs.at)} with the same numbers."
    :wrong_call_there(theirs) => "{them} probably logged {whom} as {theirs.worked}, at {utc.clock(theirs.at)} with the same numbers."
  }
}
