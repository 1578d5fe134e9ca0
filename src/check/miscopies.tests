// The proof leaves out ambiguous numbers. These tests go into them, with evenings on which each
// station counts its own serials, so a number that's off by one is often another real one.
import /share/callsign { Callsign }
import /share/entry { Serial }
import ./pairing { ann, bo, cy, line }
import ./verdicts { points }

const tolerance = 3m
const stations: List<Callsign> = [ann, bo, cy]

type Small = Int where 0 <= it <= 2
type Slip = no_slip | one_less | one_more | garbled | forget

// One operator's part in a contact. Their clock is `lead` minutes ahead. If `is_stuck`, they send
// the same serial next time.
data Part { slip: Slip, lead: Small, is_stuck: Bool }

// Bo is in every contact, and two thirds of them are with Ann, so that many are repeats.
data Contact { with_whom: Small, wait: Small, bos: Part, theirs: Part }
type Evening = List<Contact> where it.size <= 6

// What an operator wrote, or would have if they hadn't forgotten, and what was really sent to them.
data Fact { written: Line, really_sent: Serial, is_logged: Bool }

fn serial(number: Int) -> Serial { Serial.of(number) else panic("an evening is short") }

fn facts_of(evening: [Contact]) -> List<Fact> {
  var facts = List<Fact>(), minute = 0, next: List<Int> = [2, 3, 5]
  for contact in evening {
    minute += contact.wait
    other = if contact.with_whom < 2 { 0 } else { 2 }
    sent = copy next
    for (own, worked, part) in [(1, other, contact.bos), (other, 1, contact.theirs)] {
      heard = match part.slip {
        :no_slip | :forget => sent[worked]
        :one_less => sent[worked] - 1
        :one_more => sent[worked] + 1
        :garbled => 9999
      }

      facts.push(Fact {
        written: line(
          minute + part.lead,
          stations[own],
          stations[worked],
          serial(sent[own]),
          serial(heard),
        ),
        really_sent: serial(sent[worked]),
        is_logged: part.slip is not :forget,
      })

      if not part.is_stuck { next[own] += 1 }
    }
  }

  facts.sorted_by(it => (it.written.entry.at, it.written.station[..]))
}

fn score(facts: [Fact], station: Str) -> Int {
  points(facts.filter(it => it.is_logged).map(it => it.written), station)
}

// Makes each miscopy that could be made of each number that was copied correctly. Returns those
// that lower another station's score, each with the facts that it leaves.
fn harms(facts: [Fact]) -> List<Harm> {
  scores = stations.map(station => score(facts, station))
  var found = List<Harm>()
  for i, fact in facts {
    if not fact.is_logged or fact.written.entry.heard != fact.really_sent { continue }
    senders = facts.filter(it => it.written.station == fact.written.entry.worked)
    for heard in Set.of(senders.map(it => it.written.entry.sent) + [serial(9999)]) {
      if heard == fact.really_sent { continue }
      var worse = copy facts
      worse[i].written.entry.heard = heard
      for k, victim in stations {
        if victim != fact.written.station and score(worse, victim) < scores[k] {
          found.push(Harm { miscopied: worse[i].written, victim, facts: worse })
        }
      }
    }
  }

  found
}

data Harm { miscopied: Line, victim: Callsign, facts: List<Fact> }

// The first exception in README.md: a miscopy equals another number that the sender logged for that
// station, within the tolerance.
fn has_coincidence(facts: [Fact]) -> Bool {
  logged = facts.filter(it => it.is_logged)
  logged.any(
    copier => copier.written.entry.heard != copier.really_sent and logged.any(sender => {
      sender.written.station != copier.written.station
        and sender.written.entry.sent == copier.written.entry.heard
        and (sender.written.entry.at - copier.written.entry.at).abs() <= tolerance
    })
  )
}

// The second: one station sent the other the same number twice, so that an entry which has it
// right could pair with an entry from the other contact.
fn has_resent_number(facts: [Fact]) -> Bool {
  facts.any(
    sender => sender.is_logged
      and facts.count(copier => {
        copier.written.station != sender.written.station
          and copier.really_sent == sender.written.entry.sent
          and (sender.written.entry.at - copier.written.entry.at).abs() <= tolerance
      }) > 1
  )
}

test "a miscopy costs another station only in the two cases that README.md gives" (
  evening: Evening,
) {
  for Harm { miscopied, victim, facts } in harms(facts_of(evening)) {
    expect victim == miscopied.entry.worked
    between =
      facts.filter(it => [miscopied.route(), miscopied.return_route()].has(it.written.route()))
    expect has_coincidence(between) or has_resent_number(between)
  }
}

test "if it's the only slip, a miscopy costs nobody else, even if it's another real serial" (
  evening: Evening,
) {
  careful = evening.map(it => Contact {
    ..it,
    bos: Part { slip: :no_slip, lead: it.bos.lead, is_stuck: false },
    theirs: Part { slip: :no_slip, lead: it.theirs.lead, is_stuck: false },
  })

  expect harms(facts_of(careful)) == []
}

// ## The two exceptions

// Ann and Bo's points, if Ann logged two contacts and Bo only one.
fn points_if(bo_heard: Serial, ann_heard_second: Serial) -> (Int, Int) {
  lines = [
    line(0, ann, bo, 1, 5),
    line(0, bo, ann, 5, bo_heard),
    line(1, ann, bo, 2, ann_heard_second),
  ]
  (points(lines, ann), points(lines, bo))
}

// The last logs are one miscopy by Bo away from the first, and one by Ann away from the second.
// Bo's one entry can pair only once, so no check could spare both operators.
test "a miscopy that equals the sender's other number can cost the sender" {
  expect points_if(bo_heard: 1, ann_heard_second: 6) == (1, 1)
  expect points_if(bo_heard: 2, ann_heard_second: 5) == (1, 1)
  expect points_if(bo_heard: 2, ann_heard_second: 6) == (0, 1)
}

// Bo sends 5 in the first contact and again in the third, which Ann forgets. Once he has miscopied
// both, the closer is taken for hers. That makes the second contact the first, and she miscopied
// it.
test "a miscopy can cost the other operator if one number was sent twice" {
  for (bo_heard, anns_points) in [(serial(1), 1), (serial(99), 0)] {
    lines = [
      line(0, bo, ann, 5, bo_heard),
      line(1, bo, ann, 6, 2),
      line(2, bo, ann, 5, 99),
      line(2, ann, bo, 1, 5),
      line(3, ann, bo, 2, 99),
    ]
    expect points(lines, ann) == anns_points
  }
}
