// The last step of the check, which gives the reason for each verdict.
import /share/callsign { Callsign }
import /share/entry { Entry }
import /share/checked_log { CheckedEntry, Finding }
import ./pairing { Line, Route }
import ./true_reports { CheckedLogs, Logs, entries_of, is_true_reason, positions }
import ./verdicts { Judgment }

// Returns each station's checked log, in order of time. Entries that have the same time stay in the
// order that they're given in.
pub fn check_logs(logs: Logs, tolerance: Duration) -> CheckedLogs {
  claim true_reports.is_check_of(result, logs, tolerance)

  lines = merged(logs)
  evidence = Evidence(lines, Set.of(logs.keys()), tolerance)
  reported = List.filled_by(lines.size, i => CheckedEntry {
    entry: lines[i].entry,
    finding: evidence.explain(i),
  })

  prove every i in 0..lines.size {
    true_reports.is_report_of(reported[i], logs, lines, evidence.judged, tolerance, i)
  }

  checked = by_station(logs, lines, reported)
  prove true_reports.reports(checked, logs, lines, evidence.judged, tolerance)
  checked
}

// Gives each station the reports of its own lines. One with no lines gets an empty log.
fn by_station(logs: Logs, lines: [Line], reported: [CheckedEntry]) -> CheckedLogs {
  proved require reported.size == lines.size and every line in lines { logs.has(line.station) }
  claim every station: Callsign { result.has(station) == logs.has(station) }
  claim every station, log in result {
    log == positions(lines, station, lines.size).map(i => reported[i])
  }

  var checked = CheckedLogs()
  for station, _ in logs {
    invariant every call: Callsign {
      checked.has(call) == (logs.has(call) and not _rest.has(call))
    }

    invariant every _, log in checked { log.is_empty() }

    checked[station] = []
  }

  for done, line in lines {
    invariant every station: Callsign { checked.has(station) == logs.has(station) }
    invariant every station, log in checked {
      log == positions(lines, station, done).map(i => reported[i])
    }

    proof adds_position(lines, done)
    checked.get_or_insert(line.station, []).push(reported[done])
  }

  checked
}

proof fn adds_position(lines: [Line], i: Int) {
  require 0 <= i < lines.size
  claim positions(lines, lines[i].station, i + 1) == positions(lines, lines[i].station, i) + [i]
  claim every station: Callsign {
    station == lines[i].station or positions(lines, station, i + 1) == positions(lines, station, i)
  }
}

fn merged(logs: Logs) -> List<Line> {
  claim true_reports.is_merged(result, logs)

  var lines = List<Line>()
  for station, log in logs {
    invariant every line in lines { logs.has(line.station) and not _rest.has(line.station) }
    invariant every done, entries in logs { _rest.has(done) or entries_of(lines, done) == entries }

    lines.append(log.map(entry => Line { station, entry }))
  }

  spec unsorted = lines
  lines.sort_by(line => (line.entry.at, line.station[..]))
  prove every station, log in logs { is_permutation(entries_of(lines, station), log) } by {
    permutation_map(
      lines.filter(it => it.station == station),
      unsorted.filter(it => it.station == station),
      it => it.entry,
    )
  }

  lines
}

// An unpaired line is filed under its numbers and each of its callsigns. By its numbers alone,
// every log's lines could be in one list, which each missing line would then have to read through.
data Clue { side: Side, call: Callsign, sent: Int, heard: Int }
type Side = station | worked

type Evidence {
  lines: [Line],
  stations: Set<Callsign>,
  tolerance: Duration,
  judged: Judgment,
  routes: Map<Route, List<Int>>,
  unpaired: Map<Clue, List<Int>>,
}
  claim verdicts.is_fair(@lines, @judged, @tolerance)
  claim verdicts.are_scoring_contacts(@lines, @judged.partners, @judged.counted)
  claim pairing.lists_routes(@routes, @lines, @lines.size)
  claim are_unpaired(@unpaired, @lines, @judged.partners)

spec fn are_unpaired(unpaired: Map<Clue, List<Int>>, lines: [Line], partners: [Int?]) -> Bool {
  partners.size == lines.size and every clue, listed in unpaired {
    every j in listed {
      0 <= j < lines.size and partners[j] is none and clue == clue_to(lines[j], clue.side)
    }
  }
}

fn clue_to(line: Line, side: Side) -> Clue {
  call = if side is :station { line.station } else { line.entry.worked }
  Clue { side, call, sent: line.entry.sent, heard: line.entry.heard }
}

fn Evidence.new(lines: [Line], take stations: Set<Callsign>, tolerance: Duration) -> Evidence {
  judged = verdicts.judge(lines, tolerance)
  var unpaired = Map<Clue, List<Int>>()
  for i, line in lines {
    invariant are_unpaired(unpaired, lines, judged.partners)

    if judged.partners[i] is none {
      unpaired.get_or_insert(clue_to(line, :station), []).push(i)
      unpaired.get_or_insert(clue_to(line, :worked), []).push(i)
    }
  }

  Evidence { lines, stations, tolerance, judged, routes: pairing.by_route(lines), unpaired }
}

fn Evidence.explain(self, i: Int) -> Finding {
  proved require 0 <= i < @lines.size

  // Explaining a verdict never changes it.
  claim result.verdict() == @judged.verdicts[i]
  spec has_log = @stations.has(@lines[i].entry.worked)
  claim is_true_reason(result, @lines, @judged, @tolerance, i, has_log)

  match @judged.verdicts[i] {
    :scored => :confirmed(@partner_of(i))
    :miscopied => :misheard(@partner_of(i))
    :missing => @why_missing(@lines[i])
    :repeated => {
      counted = @judged.counted.get(@lines[i].route()) else panic("a repeat follows a contact")
      :repeat_of(@lines[counted].entry.at)
    }
  }
}

fn Evidence.partner_of(self, i: Int) -> Entry {
  @lines[@judged.partners[i] else panic("only a paired line is right or wrong")].entry
}

fn Evidence.why_missing(self, line: Line) -> Finding {
  if @wrong_call(line) is some(finding) { return finding }
  if not @stations.has(line.entry.worked) { return :no_log }

  // An unpaired answer has to be too far away, or it would have been paired with this line.
  answers =
    (@routes.get(line.return_route()) else []).filter(j => @lines[j].station != line.station)
  nearest = answers.min_by(j => (@judged.partners[j] is not none, line.gap(@lines[j])))
    else return :not_in_log
  theirs = @lines[nearest].entry
  if @judged.partners[nearest] is none { :too_far_apart(theirs) } else { :paired_elsewhere(theirs) }
}

// Looks for the first unpaired line that would be a perfect partner, but for one callsign.
fn Evidence.wrong_call(self, line: Line) -> Finding? {
  here = @first_mirror(line, :worked, line.station)
  there = @first_mirror(line, :station, line.entry.worked)
  if here is some(j) and j <= (there else j) {
    return :wrong_call_here(@lines[j].station, @lines[j].entry)
  }

  :wrong_call_there(@lines[try there].entry)
}

// Another station's unpaired line that has this callsign, and agrees in both numbers and in time.
fn Evidence.first_mirror(self, line: Line, side: Side, call: Callsign) -> Int? {
  listed = try @unpaired.get(Clue { side, call, sent: line.entry.heard, heard: line.entry.sent })
  listed.first_where(j => @lines[j].station != line.station and line.gap(@lines[j]) <= @tolerance)
}
