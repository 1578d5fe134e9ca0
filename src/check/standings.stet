// Ranks the stations by their checked logs.
import /share/callsign { Callsign }
import /share/checked_log { CheckedEntry, Standing, Tally, Verdict }

pub fn tally(log: [CheckedEntry]) -> Tally {
  // There's one point for each entry that scored, and no penalty for any other.
  claim result.scored == log.count(it => it.finding is :confirmed(_))
  claim result.miscopied == log.count(it => it.finding is :misheard(_))
  claim result.repeated == log.count(it => it.finding is :repeat_of(_))

  // Every other entry is missing, so each is counted once.
  claim result.scored + result.missing + result.miscopied + result.repeated == log.size

  Tally {
    scored: count(log, :scored),
    missing: count(log, :missing),
    miscopied: count(log, :miscopied),
    repeated: count(log, :repeated),
  }
}

fn count(log: [CheckedEntry], verdict: Verdict) -> Int {
  log.count(it => it.finding.verdict() == verdict)
}

// Stations with equal points share a place, and are listed by callsign.
pub fn rank(tallies: [(Callsign, Tally)]) -> List<Standing> {
  // Each station is listed once, with its own tally.
  claim is_permutation(result.map(it => (it.call, it.tally)), tallies)
  claim every standing in result {
    standing.place == 1 + tallies.count(other => other.1.scored > standing.tally.scored)
  }

  claim every i in 1..result.size {
    (result[i - 1].place, result[i - 1].call[..]) <= (result[i].place, result[i].call[..])
  }

  placed = tallies.map(((call, own)) => Standing {
    place: 1 + tallies.count(other => other.1.scored > own.scored),
    call,
    tally: own,
  })

  placed.sorted_by(standing => (standing.place, standing.call[..]))
}
