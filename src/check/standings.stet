// Ranks the stations by their checked logs.
import /share/callsign { Callsign }
import /share/checked_log { CheckedEntry, Standing, Tally, Verdict }
import ./true_reports { CheckedLogs }

pub fn of_logs(checked: CheckedLogs) -> List<Standing> {
  claim is_ranking(result, checked)

  tallies = checked.map((call, log) => (copy call, tally(log)))
  prove tallies.map(it => it.0) == checked.keys()
  prove every (call, counts) in tallies {
    checked.get(call) is some(log) and is_tally_of(counts, log)
  }

  prove tallies.map(it => it.1.scored) == checked.values().map(points)
  ranked = rank(tallies)
  proof permutation_map(ranked.map(it => (it.call, it.tally)), tallies, it => it.0)
  prove ranked.map(it => (it.call, it.tally)).map(it => it.0) == ranked.map(it => it.call)
  prove every it in ranked { tallies.has((it.call, it.tally)) }
  prove every it in ranked {
    tallies.count(other => other.1.scored > it.tally.scored)
      == checked.values().count(other => points(other) > it.tally.scored)
  } by {
    prove checked.values().count(other => points(other) > it.tally.scored)
      == checked.values().map(points).count(n => n > it.tally.scored)
  }

  ranked
}

// Each station is listed once, best first, with the tally and the place that its checked log earns.
pub spec fn is_ranking(standings: [Standing], checked: CheckedLogs) -> Bool {
  is_permutation(standings.map(it => it.call), checked.keys())
    and (every it in standings {
      checked.get(it.call) is some(log)
        and is_tally_of(it.tally, log)
        and it.place == 1 + checked.values().count(other => points(other) > points(log))
    })
    and every i in 1..standings.size { standings[i - 1].place <= standings[i].place }
}

// There's one point for each entry that scored, and no penalty for any other.
spec fn points(log: [CheckedEntry]) -> Int { log.count(it => it.finding is :confirmed(_)) }

// An entry that's none of the other three is missing, so each is counted once.
spec fn is_tally_of(counts: Tally, log: [CheckedEntry]) -> Bool {
  counts.scored == points(log)
    and counts.miscopied == log.count(it => it.finding is :misheard(_))
    and counts.repeated == log.count(it => it.finding is :repeat_of(_))
    and counts.scored + counts.missing + counts.miscopied + counts.repeated == log.size
}

pub fn tally(log: [CheckedEntry]) -> Tally {
  claim is_tally_of(result, log)

  Tally {
    scored: count(log, :scored),
    missing: count(log, :missing),
    miscopied: count(log, :miscopied),
    repeated: count(log, :repeated),
  }
}

fn count(log: [CheckedEntry], verdict: Verdict) -> Int {
  log.count(it => it.finding.verdict() == verdict)
}

// Stations with equal points share a place, and are listed by callsign.
pub fn rank(tallies: [(Callsign, Tally)]) -> List<Standing> {
  // Each station is listed once, with its own tally.
  claim is_permutation(result.map(it => (it.call, it.tally)), tallies)
  claim every standing in result {
    standing.place == 1 + tallies.count(other => other.1.scored > standing.tally.scored)
  }

  claim every i in 1..result.size {
    (result[i - 1].place, result[i - 1].call[..]) <= (result[i].place, result[i].call[..])
  }

  placed = tallies.map(((call, own)) => Standing {
    place: 1 + tallies.count(other => other.1.scored > own.scored),
    call,
    tally: own,
  })

  placed.sorted_by(standing => (standing.place, standing.call[..]))
}
