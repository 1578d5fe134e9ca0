// What it means for a checked log to be true. findings.stet claims this, and nothing here runs.
import /share/checked_log { Finding }
import ./pairing { Line }
import ./verdicts { Judgment }

// What has to be so for line i to be given each reason. `has_log` is whether the station that it names took part.
pub spec fn is_true_reason(
  finding: Finding,
  lines: [Line],
  judged: Judgment,
  tolerance: Duration,
  i: Int,
  has_log: Bool,
) -> Bool {
  (own, ours) = (lines[i].station, lines[i].entry)
  match finding {
    :confirmed(theirs) | :misheard(theirs) => judged.partners[i] is some(j) and lines[j].entry == theirs
    :repeat_of(at) => any k in 0..lines.size {
      verdicts.counts_instead(lines, judged.partners, k, i) and lines[k].entry.at == at
    }
    :no_log => not has_log
    :not_in_log => has_log and every other in lines { not is_answer(other, lines[i]) }
    :too_far_apart(theirs) => (theirs.at - ours.at).abs() > tolerance and any j, other in lines {
      is_answer(other, lines[i]) and other.entry == theirs and judged.partners[j] is none
    }
    :paired_elsewhere(theirs) => any j, other in lines {
      is_answer(other, lines[i]) and other.entry == theirs and judged.partners[j] is not none
    }
    :wrong_call_here(station, theirs) => station != ours.worked and theirs.worked == own and any j, other in lines {
      other.station == station and other.entry == theirs and mirrors(other, lines[i], tolerance) and judged.partners[j] is none
    }
    :wrong_call_there(theirs) => theirs.worked != own and any j, other in lines {
      other.station == ours.worked and other.entry == theirs and mirrors(other, lines[i], tolerance) and judged.partners[j] is none
    }
  }
}

// The station that `line` names has logged its station, at any time.
spec fn is_answer(other: Line, line: Line) -> Bool {
  other.station != line.station and other.station == line.entry.worked and other.entry.worked == line.station
}

// Two stations' lines agree in both numbers and in time, whichever callsigns they name.
spec fn mirrors(other: Line, line: Line, tolerance: Duration) -> Bool {
  other.station != line.station
    and other.entry.sent == line.entry.heard
    and other.entry.heard == line.entry.sent
    and (other.entry.at - line.entry.at).abs() <= tolerance
}
