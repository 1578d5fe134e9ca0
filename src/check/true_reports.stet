// What it means for a checked log to be true. findings.stet claims this, and nothing here runs.
import /share/callsign { Callsign }
import /share/checked_log { CheckedEntry, Finding }
import /share/entry { Entry }
import ./pairing { Line }
import ./verdicts { Judgment }

pub type Logs = Map<Callsign, List<Entry>>
pub type CheckedLogs = Map<Callsign, List<CheckedEntry>>

// `checked` reports a fair judgment of just these logs.
pub spec fn is_check_of(checked: CheckedLogs, logs: Logs, tolerance: Duration) -> Bool {
  any lines: List<Line> {
    any judged: Judgment {
      is_merged(lines, logs)
        and verdicts.is_fair(lines, judged, tolerance)
        and reports(checked, logs, lines, judged, tolerance)
    }
  }
}

// The lines are the logs' entries, each once, in order of time and then of callsign.
pub spec fn is_merged(lines: [Line], logs: Logs) -> Bool {
  (every line in lines { logs.has(line.station) })
    and (every station, log in logs { is_permutation(entries_of(lines, station), log) })
    and every later, line in lines {
      every earlier in lines[..later] {
        (earlier.entry.at, earlier.station[..]) <= (line.entry.at, line.station[..])
      }
    }
}

pub spec fn entries_of(lines: [Line], station: Callsign) -> [Entry] {
  lines.filter(it => it.station == station).map(it => it.entry)
}

// Each station's checked log reports its own lines, in their order, and no other station has one.
pub spec fn reports(
  checked: CheckedLogs,
  logs: Logs,
  lines: [Line],
  judged: Judgment,
  tolerance: Duration,
) -> Bool {
  (every station: Callsign { checked.has(station) == logs.has(station) })
    and every station, log in checked {
      own = positions(lines, station, lines.size)
      log.size == own.size
        and every n, i in own { is_report_of(log[n], logs, lines, judged, tolerance, i) }
    }
}

// This has line i's entry, its verdict and a true reason.
pub spec fn is_report_of(
  reported: CheckedEntry,
  logs: Logs,
  lines: [Line],
  judged: Judgment,
  tolerance: Duration,
  i: Int,
) -> Bool {
  opaque

  CheckedEntry { entry, finding } = reported
  entry == lines[i].entry
    and finding.verdict() == judged.verdicts[i]
    and is_true_reason(finding, lines, judged, tolerance, i, logs.has(entry.worked))
}

// Where a station's lines are, among the first `count`.
pub spec fn positions(lines: [Line], station: Callsign, count: Int) -> [Int] {
  range_list(0, count).filter(i => lines[i].station == station)
}

// What has to be so for line i to be given each reason. `has_log` is whether the station that it
// names took part.
pub spec fn is_true_reason(
  finding: Finding,
  lines: [Line],
  judged: Judgment,
  tolerance: Duration,
  i: Int,
  has_log: Bool,
) -> Bool {
  (own, ours) = (lines[i].station, lines[i].entry)
  match finding {
    :confirmed(theirs) | :misheard(theirs) =>
      judged.partners[i] is some(j) and lines[j].entry == theirs
    :repeat_of(at) => any k in 0..lines.size {
      verdicts.counts_instead(lines, judged.partners, k, i) and lines[k].entry.at == at
    }
    :no_log => not has_log
    :not_in_log => has_log and every other in lines { not is_answer(other, lines[i]) }
    :too_far_apart(theirs) => (theirs.at - ours.at).abs() > tolerance and any j, other in lines {
      is_answer(other, lines[i]) and other.entry == theirs and judged.partners[j] is none
    }
    :paired_elsewhere(theirs) => any j, other in lines {
      is_answer(other, lines[i]) and other.entry == theirs and judged.partners[j] is not none
    }
    :wrong_call_here(station, theirs) => station != ours.worked
      and theirs.worked == own
      and any j, other in lines {
        other.station == station
          and other.entry == theirs
          and mirrors(other, lines[i], tolerance)
          and judged.partners[j] is none
      }
    :wrong_call_there(theirs) => theirs.worked != own and any j, other in lines {
      other.station == ours.worked
        and other.entry == theirs
        and mirrors(other, lines[i], tolerance)
        and judged.partners[j] is none
    }
  }
}

// The station that `line` names has logged its station, at any time.
spec fn is_answer(other: Line, line: Line) -> Bool {
  other.station != line.station
    and other.station == line.entry.worked
    and other.entry.worked == line.station
}

// Two stations' lines agree in both numbers and in time, whichever callsigns they name.
spec fn mirrors(other: Line, line: Line, tolerance: Duration) -> Bool {
  other.station != line.station
    and other.entry.sent == line.entry.heard
    and other.entry.heard == line.entry.sent
    and (other.entry.at - line.entry.at).abs() <= tolerance
}
