import /share/callsign { Callsign }
import /share/entry { Serial }
import ./pairing { ann, bo, cy, line }

fn verdicts_of(lines: [Line]) -> List<Verdict> { judge(lines, 3m).verdicts }

// Both logs' lines for a contact in which Ann and Bo each sent `serial`.
fn contact(minute: Int, serial: Serial, ann_heard: Serial, bo_heard: Serial) -> List<Line> {
  [line(minute, ann, bo, serial, ann_heard), line(minute, bo, ann, serial, bo_heard)]
}

test "a miscopied number costs only the operator who copied it wrong" {
  expect verdicts_of(contact(0, 1, 1, 1)) == [:scored, :scored]
  expect verdicts_of(contact(0, 1, 9, 1)) == [:miscopied, :scored]
  expect verdicts_of(contact(0, 1, 1, 9)) == [:scored, :miscopied]
  expect verdicts_of(contact(0, 1, 9, 9)) == [:miscopied, :miscopied]
}

test "once either station has scored, their later contacts are repeats" {
  again = contact(30, 2, each(2, 9), each(2, 9))
  expect verdicts_of(contact(0, 1, 1, 1) + again) == [:scored, :scored, :repeated, :repeated]
  expect verdicts_of(contact(0, 1, 9, 1) + again) == [:miscopied, :scored, :repeated, :repeated]
  expect verdicts_of(contact(0, 1, 1, 1) + [line(30, ann, bo, 2, 2)])
    == [:scored, :scored, :repeated]
}

test "a contact that scored nothing can be made again" {
  again = contact(30, 2, 2, 2)
  expect verdicts_of(contact(0, 1, 9, 9) + again) == [:miscopied, :miscopied, :scored, :scored]
  expect verdicts_of([line(0, ann, bo, 1, 1)] + again) == [:missing, :scored, :scored]
}

test "two contacts that the logs have in different orders score once" {
  lines = [
    line(0, ann, bo, 1, 1),
    line(0, bo, ann, 2, 2),
    line(1, ann, bo, 2, 2),
    line(1, bo, ann, 1, 1),
  ]
  expect verdicts_of(lines) == [:scored, :repeated, :repeated, :scored]
}

// ## Generated evenings

type Slip = no_slip | miscopy | forget
type Small = Int where 0 <= it <= 2

// What really happened on the air. The answering station's clock is `lag` minutes behind.
data Exchange { caller: Small, wait: Small, lag: Small, callers_slip: Slip, answerers_slip: Slip }

const stations: List<Callsign> = [ann, bo, cy]

fn logs_of(evening: [Exchange]) -> List<Line> {
  var lines = List<Line>(), minute = 2
  for i, exchange in evening {
    minute += exchange.wait
    (a, b) = (stations[exchange.caller], stations[(exchange.caller + 1) % 3])
    serial = Serial.of(i + 1) else panic("an evening is short")
    for (at, station, worked, slip) in [
      (minute, a, b, exchange.callers_slip),
      (minute - exchange.lag, b, a, exchange.answerers_slip),
    ] {
      if slip is :forget { continue }
      lines.push(line(at, station, worked, serial, if slip is :miscopy { 9999 } else { serial }))
    }
  }

  lines.sorted_by(it => it.entry.at)
}

pub fn points(lines: [Line], station: Str) -> Int {
  var total = 0
  for i, found in verdicts_of(lines) {
    if found is :scored and lines[i].station == station { total += 1 }
  }

  total
}

test "one more miscopy never lowers another station's score" (evening: List<Exchange>, pick: u8) {
  lines = logs_of(evening)
  if lines.is_empty() { return }
  var worse = copy lines
  edit slipped = worse[Int(pick) % lines.size]
  slipped.entry.heard = 9999
  others = stations.filter(it => it != slipped.station)
  for station in others { expect points(worse, station) >= points(lines, station) }
}

test "careful operators get a point for each station that they worked" (evening: List<Exchange>) {
  lines =
    logs_of(evening.map(it => Exchange { ..it, callers_slip: :no_slip, answerers_slip: :no_slip }))
  for station in stations {
    worked = Set.of(lines.filter(it => it.station == station).map(it => it.entry.worked))
    expect points(lines, station) == worked.size
  }
}
