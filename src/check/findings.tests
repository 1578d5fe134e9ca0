import tasks
import /share/checked_log { Verdict }
import /share/entry { Serial }
import ./pairing { ann, bo, cy, line }

fn checked(lines: [Line]) -> Map<Callsign, List<CheckedEntry>> {
  var logs = Map<Callsign, List<Entry>>()
  for station in [cy, ann, bo] {
    logs[station] = lines.filter(it => it.station == station).map(it => it.entry)
  }

  check_logs(logs, 3m)
}

fn findings(lines: [Line], station: Callsign) -> List<Finding> {
  (checked(lines).get(station) else panic("every station has a log")).map(it => it.finding)
}

test "a log that's typed in out of order is checked in order of time" {
  (anns_first, bos_first) = (line(0, ann, bo, 1, 1), line(1, bo, ann, 1, 7))
  lines = [line(30, ann, bo, 2, 2), line(30, bo, ann, 2, 2), anns_first, bos_first]
  expect findings(lines, ann) == [:confirmed(bos_first.entry), :repeat_of(anns_first.entry.at)]
  expect findings(lines, bo) == [:misheard(anns_first.entry), :repeat_of(bos_first.entry.at)]
  expect findings(lines, cy) == []
}

test "a missing contact is explained by what the other log has" {
  anns = line(10, ann, bo, 1, 1)
  expect findings([line(10, ann, "K9ZZ", 1, 1)], ann) == [:no_log]
  expect findings([line(10, ann, ann, 1, 1)], ann) == [:not_in_log]
  expect findings([anns, line(10, bo, cy, 4, 4)], ann) == [:not_in_log]

  late = line(14, bo, ann, 1, 1)
  expect findings([anns, line(50, bo, ann, 3, 3), late], ann) == [:too_far_apart(late.entry)]
  expect findings([anns, late, line(14, ann, bo, 2, 1)], ann)
    == [:paired_elsewhere(late.entry), :confirmed(late.entry)]
}

test "a missing contact is explained by an answer that's left over, before one that's taken" {
  left_over = line(50, bo, ann, 1, 1)
  lines = [line(10, ann, bo, 1, 1), line(20, ann, bo, 2, 2), line(20, bo, ann, 2, 2), left_over]
  expect findings(lines, ann)[0] == :too_far_apart(left_over.entry)
}

test "a miscopied callsign is pointed out to both operators" {
  (anns, bos) = (line(10, ann, each("K2BQ", cy), 3, 8), line(13, bo, ann, 8, 3))
  expect findings([anns, bos], ann) == [:wrong_call_here(bo, bos.entry)]
  expect findings([anns, bos], bo) == [:wrong_call_there(anns.entry)]
}

test "a callsign isn't questioned unless both numbers and the time fit" {
  bos = each(line(14, bo, ann, 8, 3), line(10, bo, ann, 8, 4), line(10, bo, ann, 9, 3))
  lines = [line(10, ann, "K2BQ", 3, 8), bos]
  expect findings(lines, ann) == [:no_log] and findings(lines, bo) == [:not_in_log]
}

type Choice = Int where 0 <= it <= 2
type SmallSerial = Int where 1 <= it <= 2
type EarlyMinute = Int where 0 <= it <= 12

// There are so few choices that most of these clash with one another.
data Scribble {
  minute: EarlyMinute,
  station: Choice,
  worked: Choice,
  sent: SmallSerial,
  heard: SmallSerial,
}

test "whatever the logs hold, each entry is reported once, and each reason is true" (
  scribbles: List<Scribble>,
) {
  calls: List<Callsign> = [ann, bo, cy]
  lines =
    scribbles.map(it => line(it.minute, calls[it.station], calls[it.worked], it.sent, it.heard))
  for station, log in checked(lines) {
    written = lines.filter(it => it.station == station).map(it => it.entry)
    expect log.map(it => it.entry) == written.sorted_by(it => it.at)

    scored = log.filter(it => it.finding.verdict() is :scored).map(it => it.entry.worked)
    expect Set.of(scored).size == scored.size

    for CheckedEntry { entry, finding } in log {
      answers = lines
        .filter(it => it.route() == (entry.worked, station) and it.station != station)
        .map(it => it.entry)
      near = answers.filter(it => (it.at - entry.at).abs() <= 3m)
      match finding {
        :confirmed(theirs) => expect near.has(theirs) and theirs.sent == entry.heard
        :misheard(theirs) => expect near.has(theirs) and theirs.sent != entry.heard
        :too_far_apart(theirs) => expect answers.has(theirs) and not near.has(theirs)
        :paired_elsewhere(theirs) => expect answers.has(theirs)
        :not_in_log | :no_log => expect answers.is_empty()
        :repeat_of(at) => expect written.any(it => it.at == at and it.worked == entry.worked)
        :wrong_call_here(other, theirs) => expect other != entry.worked and theirs.worked == station
        :wrong_call_there(theirs) => expect theirs.worked != station
      }
    }
  }
}

// ## The most work that logs can cause

// A contest that can't be checked within a request's limits can't be closed.
fn check_in_one_request(logs: Logs) -> CheckedLogs {
  tasks.isolated(
    limits: tasks.Limits { cpu: :total(10s), memory: 256 << 20 },
    () => check_logs(logs, 3m),
  )
}

fn call_of(prefix: Str, number: Int) -> Callsign {
  Callsign.of("{prefix}{number}A") else panic("not a callsign")
}

test "a hundred full logs are checked in one request, even if every number is 001" {
  set_time_limit(2m)
  var logs = Logs()
  for station in 0..100 {
    own = call_of("K", station)
    logs[own] = List.filled_by(1_000, n => line(0, own, call_of("N", n), 1, 1).entry)
  }

  for _, log in check_in_one_request(logs) {
    expect log.size == 1_000 and log.all(it => it.finding is :no_log)
  }
}

// Whom a crowd's full logs name: 1,000 stations that took no part, 50 that did and don't log them
// back, or 50 that do. The last two are logged 20 times each, which is the limit.
type Worked = absent | silent | answering

// Whether a part of the entries is the same in them all, or changes from each to the next.
type Spread = same | counting

// The stations stand in a ring. Each is silent to the 50 before it, and answers the 50 opposite.
fn crowd(worked: Worked, times: Spread, sent: Spread, heard: Spread) -> Logs {
  size = 101
  var logs = Logs()
  for station in 0..size {
    own = call_of("K", station)
    logs[own] = List.filled_by(1_000, n => {
      other = match worked {
        :absent => call_of("N", n)
        :silent => call_of("K", (station + 1 + n % 50) % size)
        :answering => call_of("K", (station + 26 + n % 50) % size)
      }

      line(times.nth(n), own, other, sent.nth(n), heard.nth(n)).entry
    })
  }

  logs
}

fn Spread.nth(self, n: Int) -> Serial {
  Serial.of(if self is :same { 1 } else { n + 1 }) else panic("a log has 1,000 entries")
}

test "a crowd of full logs is checked in one request, whatever its entries have in common" {
  set_time_limit(2m)
  logs = crowd(each(Worked.all), each(Spread.all), each(Spread.all), each(Spread.all))
  expect check_in_one_request(logs).count((_, log) => log.size == 1_000) == logs.size
}
