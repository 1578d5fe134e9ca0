// What an operator can rely on in their checked log, said only in terms of the logs. Each follows
// from `is_check_of`, so these would notice a mistake in the rules' own wording. Nothing here runs.
import /share/callsign { Callsign }
import /share/checked_log { CheckedEntry }
import /share/entry { Entry }
import ./pairing { Line }
import ./true_reports { CheckedLogs, Logs, entries_of, is_check_of, is_merged, positions, reports }
import ./verdicts { Judgment, is_fair }

pub proof fn hold_for_every_station(
  checked: CheckedLogs,
  logs: Logs,
  tolerance: Duration,
  station: Callsign,
) {
  require is_check_of(checked, logs, tolerance), logs.has(station)

  claim checked.get(station) is some(log) and are_kept(log, logs, tolerance, station)

  prove every lines: List<Line> {
    every judged: Judgment {
      if is_merged(lines, logs)
          and is_fair(lines, judged, tolerance)
          and reports(checked, logs, lines, judged, tolerance) {
        checked.get(station) is some(log) and are_kept(log, logs, tolerance, station)
      }
    }
  } by {
    follow_from_judgment(checked, logs, lines, judged, tolerance, station)
  }
}

spec fn are_kept(log: [CheckedEntry], logs: Logs, tolerance: Duration, station: Callsign) -> Bool {
  has_each_entry_once(log, logs, station)
    and is_backed_by_other_logs(log, logs, tolerance, station)
    and scores_each_station_once(log)
    and every n in 0..log.size {
      if is_plain_contact(log, logs, tolerance, station, n) { log[n].finding is :confirmed(_) }
    }
}

// No entry is lost, altered or made up.
spec fn has_each_entry_once(log: [CheckedEntry], logs: Logs, station: Callsign) -> Bool {
  logs.get(station) is some(written) and is_permutation(log.map(it => it.entry), written)
}

// Nobody gets a point without the other station's word for it.
spec fn is_backed_by_other_logs(
  log: [CheckedEntry],
  logs: Logs,
  tolerance: Duration,
  station: Callsign,
) -> Bool {
  every it in log {
    if it.finding is :confirmed(theirs) {
      it.entry.worked != station
        and logs.get(it.entry.worked) is some(other_log)
        and other_log.has(theirs)
        and confirms(theirs, it.entry, tolerance, station)
    }
  }
}

spec fn confirms(theirs: Entry, ours: Entry, tolerance: Duration, station: Callsign) -> Bool {
  theirs.worked == station
    and theirs.sent == ours.heard
    and (theirs.at - ours.at).abs() <= tolerance
}

spec fn scores_each_station_once(log: [CheckedEntry]) -> Bool {
  every later, it in log {
    every earlier in log[..later] {
      if it.finding is :confirmed(_) and earlier.finding is :confirmed(_) {
        it.entry.worked != earlier.entry.worked
      }
    }
  }
}

// I logged a station just once, and its log confirms that entry. That's enough for my point,
// whatever the other operator heard, and whatever else they logged.
spec fn is_plain_contact(
  log: [CheckedEntry],
  logs: Logs,
  tolerance: Duration,
  station: Callsign,
  n: Int,
) -> Bool {
  ours = log[n].entry
  ours.worked != station
    and (every m, other in log { m == n or other.entry.worked != ours.worked })
    and logs.get(ours.worked) is some(other_log)
    and other_log.any(theirs => confirms(theirs, ours, tolerance, station))
}

proof fn follow_from_judgment(
  checked: CheckedLogs,
  logs: Logs,
  lines: [Line],
  judged: Judgment,
  tolerance: Duration,
  station: Callsign,
) {
  require is_merged(lines, logs), is_fair(lines, judged, tolerance)
  require reports(checked, logs, lines, judged, tolerance), logs.has(station)
  claim checked.get(station) is some(log) and are_kept(log, logs, tolerance, station)

  if checked.get(station) is some(log) {
    own = positions(lines, station, lines.size)
    prove every n, i in own {
      0 <= i < lines.size
        and lines[i].station == station
        and log[n].entry == lines[i].entry
        and log[n].finding.verdict() == judged.verdicts[i]
    }

    prove log.map(it => it.entry) == own.map(i => lines[i].entry)
    positions_give_entries(lines, station, lines.size)
    prove every line in lines {
      logs.get(line.station) is some(written) and written.has(line.entry)
    }

    prove is_backed_by_other_logs(log, logs, tolerance, station)
    prove every n, i in own {
      every k in own[..n] { k < i }
    }

    prove scores_each_station_once(log)
    prove every n in 0..log.size {
      if is_plain_contact(log, logs, tolerance, station, n) { log[n].finding is :confirmed(_) }
    } by {
      ours = log[n].entry
      if logs.get(ours.worked) is some(other_log)
          and other_log.first_where(it => confirms(it, ours, tolerance, station)) is some(theirs) {
        is_in_merged(lines, logs, ours.worked, theirs)

        if lines.find_where(it => it.station == ours.worked and it.entry == theirs) is some(j) {
          only_line_scores(lines, judged, tolerance, own[n], j)
        }
      }
    }
  }
}

proof fn positions_give_entries(lines: [Line], station: Callsign, count: Int) {
  require 0 <= count <= lines.size
  claim positions(lines, station, count).map(i => lines[i].entry)
    == entries_of(lines[..count], station)

  if count > 0 { positions_give_entries(lines, station, count - 1) }
}

proof fn is_in_merged(lines: [Line], logs: Logs, station: Callsign, entry: Entry) {
  require is_merged(lines, logs)
  claim (logs.get(station) is some(log) and log.has(entry))
    == any line in lines { line.station == station and line.entry == entry }

  prove entries_of(lines, station).has(entry)
    == any line in lines { line.station == station and line.entry == entry }
}

proof fn only_line_scores(lines: [Line], judged: Judgment, tolerance: Duration, i: Int, j: Int) {
  require is_fair(lines, judged, tolerance), 0 <= i < lines.size, 0 <= j < lines.size
  require pairing.could_pair(lines[i], lines[j], tolerance),
    lines[i].entry.heard == lines[j].entry.sent
  require every k in 0..lines.size { k == i or lines[k].route() != lines[i].route() }
  claim judged.verdicts[i] is :scored
}
