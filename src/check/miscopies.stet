// Proves that a miscopied number costs only the operator who copied it wrong, by comparing the
// check of some logs with the check of the same logs after more miscopies. Nothing here runs.
import ./pairing { Line, could_pair }
import ./verdicts { Judgment, is_fair }

// A line that scored still does, however many others are miscopied. This leaves out two stations
// whose numbers are ambiguous, where it can be false (README.md). `judge` claims `is_fair`.
pub proof fn costs_only_the_copier(
  lines: [Line],
  judged: Judgment,
  worse: [Line],
  rejudged: Judgment,
  tolerance: Duration,
  own: Int,
) {
  require is_fair(lines, judged, tolerance), is_fair(worse, rejudged, tolerance)
  require 0 <= own < lines.size, has_more_miscopies(worse, lines, tolerance, own)
  require worse[own].entry.heard == lines[own].entry.heard
  require every i in 0..lines.size {
    if is_between_same_stations(lines, i, own) { is_unambiguous(lines, tolerance, i) }
  }

  claim if judged.verdicts[own] is :scored { rejudged.verdicts[own] is :scored }

  if judged.verdicts[own] is :scored and judged.partners[own] is some(other) {
    prove every i in 0..lines.size {
      every j in 0..lines.size {
        if is_between_same_stations(lines, i, own) and could_agree(worse[i], worse[j], tolerance) {
          could_agree(lines[i], lines[j], tolerance)
        }
      }
    }

    prove is_unambiguous(worse, tolerance, own) and is_unambiguous(worse, tolerance, other)
    pairs_by_numbers(worse, rejudged.partners, tolerance, own, other)

    // Every good contact was one before the miscopies too, so no earlier one has come to count.
    prove every i in 0..lines.size {
      if is_between_same_stations(lines, i, own)
          and rejudged.partners[i] is some(j)
          and could_agree(worse[i], worse[j], tolerance) {
        judged.partners[i] == j
      }
    } by {
      if rejudged.partners[i] is some(j) {
        pairs_by_numbers(lines, judged.partners, tolerance, i, j)
      }
    }
  }
}

// The two lists differ only in numbers that were heard. Between the two stations of line `own`,
// none of the new ones was sent in a line that it could pair with.
spec fn has_more_miscopies(worse: [Line], lines: [Line], tolerance: Duration, own: Int) -> Bool {
  worse.size == lines.size and every i in 0..lines.size {
    (now, was) = (worse[i].entry, lines[i].entry)
    worse[i].station == lines[i].station
      and now.at == was.at
      and now.worked == was.worked
      and now.sent == was.sent
      and every j in 0..lines.size {
        if is_between_same_stations(lines, i, own)
            and now.heard != was.heard
            and could_pair(lines[i], lines[j], tolerance) {
          now.heard != lines[j].entry.sent
        }
      }
  }
}

spec fn is_between_same_stations(lines: [Line], i: Int, k: Int) -> Bool {
  lines[i].route() == lines[k].route() or lines[i].route() == lines[k].return_route()
}

// The numbers point to at most one partner for this line.
spec fn is_unambiguous(lines: [Line], tolerance: Duration, i: Int) -> Bool {
  every j in 0..lines.size {
    every k in 0..lines.size {
      if could_agree(lines[i], lines[j], tolerance) and could_agree(lines[i], lines[k], tolerance) {
        j == k
      }
    }
  }
}

// Two lines could pair, and at least one would then be right.
spec fn could_agree(a: Line, b: Line, tolerance: Duration) -> Bool {
  could_pair(a, b, tolerance) and (a.entry.heard == b.entry.sent or b.entry.heard == a.entry.sent)
}

// Two lines pair if the numbers point each of them to the other alone.
proof fn pairs_by_numbers(lines: [Line], partners: [Int?], tolerance: Duration, i: Int, j: Int) {
  require pairing.is_pairing(lines, partners, tolerance)
  require pairing.takes_likeliest(lines, partners, tolerance)
  require 0 <= i < lines.size, 0 <= j < lines.size, could_agree(lines[i], lines[j], tolerance)
  require is_unambiguous(lines, tolerance, i), is_unambiguous(lines, tolerance, j)

  claim partners[i] == j
}
