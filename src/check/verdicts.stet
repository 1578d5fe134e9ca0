// The second step of the check, which decides what each entry scores.
import /share/checked_log { Verdict }
import ./pairing { Line, Route, is_pairing }

// `partners` and `verdicts` have an item for each line. Two stations have at most one contact that
// counts, and `counted` has each one's line of it.
pub data Judgment { partners: List<Int?>, counted: Map<Route, Int>, verdicts: List<Verdict> }

pub fn judge(lines: [Line], tolerance: Duration) -> Judgment {
  claim is_fair(lines, result, tolerance)
  claim are_scoring_contacts(lines, result.partners, result.counted)

  partners = pairing.pair_up(lines, tolerance)
  counted = counted_lines(lines, partners, tolerance)
  verdicts = List.filled_by(lines.size, i => {
    has_copied = partners[i].map(j => lines[i].has_copied(lines[j]))
    verdict(turn(i, counted.get(lines[i].route())), has_copied)
  })

  Judgment { partners, counted, verdicts }
}

// All the rules of pairing and scoring.
pub spec fn is_fair(lines: [Line], judged: Judgment, tolerance: Duration) -> Bool {
  is_pairing(lines, judged.partners, tolerance)
    and pairing.takes_likeliest(lines, judged.partners, tolerance)
    and judged.verdicts.size == lines.size
    and every i in 0..lines.size {
      is_deserved(lines, judged, i)
        and is_in_turn(lines, judged, i)
        and scores_once(lines, judged, i)
    }
}

// Two stations score together only once: if two of their lines score, they're one contact.
spec fn scores_once(lines: [Line], judged: Judgment, i: Int) -> Bool {
  every k in 0..lines.size {
    if i != k and is_point_between(lines, judged, i, k) and judged.verdicts[i] is :scored {
      judged.partners[i] == k
    }
  }
}

// What has to be true of a line that gets each verdict. The number that its partner heard doesn't
// come into it, so a miscopy costs only the operator who made it.
spec fn is_deserved(lines: [Line], judged: Judgment, i: Int) -> Bool {
  match judged.verdicts[i] {
    :scored => judged.partners[i] is some(j) and lines[i].entry.heard == lines[j].entry.sent
    :miscopied => judged.partners[i] is some(j) and lines[i].entry.heard != lines[j].entry.sent
    :missing => judged.partners[i] is none
    :repeated => any k in 0..lines.size {
      k != i and judged.partners[i] != k and is_point_between(lines, judged, i, k)
    }
  }
}

// Line k scores, and is between the same two stations as line i.
spec fn is_point_between(lines: [Line], judged: Judgment, i: Int, k: Int) -> Bool {
  judged.verdicts[k] is :scored
    and (lines[k].route() == lines[i].route() or lines[k].route() == lines[i].return_route())
}

// Only the contact that counts can score, and whatever comes after it in either log is repeated. A
// line before it is still missing or miscopied, unless nothing is wrong with it.
spec fn is_in_turn(lines: [Line], judged: Judgment, i: Int) -> Bool {
  match judged.verdicts[i] {
    :scored => counts(lines, judged.partners, i)
    :missing | :miscopied => every k in 0..i { not counts_instead(lines, judged.partners, k, i) }
    :repeated => any k in 0..lines.size {
      counts_instead(lines, judged.partners, k, i)
        and (k < i or is_right(lines, judged.partners, i))
    }
  }
}

// Line k is another with the same station in line i's log, and its contact counts.
pub spec fn counts_instead(lines: [Line], partners: [Int?], k: Int, i: Int) -> Bool {
  k != i and lines[k].route() == lines[i].route() and counts(lines, partners, k)
}

// The contact that counts for two stations is the first in which either copied the other correctly.
// The lines are in order of time, and a contact is as early as the earlier of its two.
spec fn counts(lines: [Line], partners: [Int?], i: Int) -> Bool {
  is_good(lines, partners, i) and partners[i] is some(j) and every k in 0..min(i, j) {
    if lines[k].route() == lines[i].route() or lines[k].route() == lines[i].return_route() {
      not is_good(lines, partners, k)
    }
  }
}

spec fn is_good(lines: [Line], partners: [Int?], i: Int) -> Bool {
  partners[i] is some(j) and (is_right(lines, partners, i) or is_right(lines, partners, j))
}

spec fn is_right(lines: [Line], partners: [Int?], i: Int) -> Bool {
  partners[i] is some(j) and lines[i].entry.heard == lines[j].entry.sent
}

fn counted_lines(lines: [Line], partners: [Int?], tolerance: Duration) -> Map<Route, Int> {
  proved require is_pairing(lines, partners, tolerance)
  claim are_scoring_contacts(lines, partners, result)
  claim covers_good_lines(lines, partners, result, lines.size)

  var counted = Map<Route, Int>()
  for i, line in lines {
    invariant are_scoring_contacts(lines, partners, counted)
    invariant covers_good_lines(lines, partners, counted, i)

    j = partners[i] else continue
    if not counted.has(line.route()) and (line.has_copied(lines[j]) or lines[j].has_copied(line)) {
      counted[line.route()] = i
      counted[line.return_route()] = j
    }
  }

  counted
}

pub spec fn are_scoring_contacts(
  lines: [Line],
  partners: [Int?],
  counted: Map<Route, Int>,
) -> Bool {
  every route, i in counted {
    0 <= i < lines.size
      and lines[i].route() == route
      and partners[i] is some(j)
      and counted.get(lines[i].return_route()) == j
      and counts(lines, partners, i)
  }
}

spec fn covers_good_lines(
  lines: [Line],
  partners: [Int?],
  counted: Map<Route, Int>,
  count: Int,
) -> Bool {
  every i in 0..count {
    if is_good(lines, partners, i) { counted.has(lines[i].route()) }
  }
}

// Where a line comes in its log, next to the contact that counts with the same station.
type Turn = none_counts | earlier | counts | later

fn turn(position: Int, counted: Int?) -> Turn {
  at = counted else return :none_counts
  if position < at { :earlier } else if position == at { :counts } else { :later }
}

// `is_right` is none for a line that has no partner. An earlier line can be right if two contacts
// came so close together that the logs have them in different orders.
table verdict(turn: Turn, is_right: Bool?) -> Verdict {
  :later  | _           => :repeated
  _       | none        => :missing
  _       | some(false) => :miscopied
  :counts | some(true)  => :scored
  _       | some(true)  => :repeated
}
