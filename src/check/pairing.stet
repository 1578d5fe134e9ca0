// The first step of the check, which finds the two entries that describe each contact.
import /share/callsign { Callsign }
import /share/entry { Entry }

// An entry, and the station whose log it's in. The check has every log's lines in one list, and
// knows a line by its position there.
pub data Line { station: Callsign, entry: Entry }

// A station, and a station that it logged.
pub type Route = (Callsign, Callsign)

pub fn Line.route(self) -> Route { (@station, @entry.worked) }
pub fn Line.return_route(self) -> Route { (@entry.worked, @station) }

pub fn Line.gap(self, other: Line) -> Duration { (@entry.at - other.entry.at).abs() }
pub fn Line.has_copied(self, sender: Line) -> Bool { @entry.heard == sender.entry.sent }

// Two stations logged each other, at about the same time.
pub spec fn could_pair(a: Line, b: Line, tolerance: Duration) -> Bool {
  a.station != b.station
    and a.entry.worked == b.station
    and b.entry.worked == a.station
    and -tolerance <= a.entry.at - b.entry.at <= tolerance
}

// Each line has at most one partner, whose own partner is that line.
pub spec fn is_pairing(lines: [Line], partners: [Int?], tolerance: Duration) -> Bool {
  partners.size == lines.size and every i in 0..lines.size {
    if partners[i] is some(j) {
      0 <= j < lines.size and partners[j] == i and could_pair(lines[i], lines[j], tolerance)
    }
  }
}

// Two lines that could pair do, unless one of them has a likelier partner. So they're never both
// left over.
pub spec fn takes_likeliest(lines: [Line], partners: [Int?], tolerance: Duration) -> Bool {
  partners.size == lines.size and every i in 0..lines.size {
    every j in 0..lines.size {
      if could_pair(lines[i], lines[j], tolerance) { is_settled(lines, partners, tolerance, i, j) }
    }
  }
}

spec fn is_settled(lines: [Line], partners: [Int?], tolerance: Duration, i: Int, j: Int) -> Bool {
  limit = doubt(lines, tolerance, i, j)
  (partners[i] is some(k) and doubt(lines, tolerance, i, k) <= limit)
    or (partners[j] is some(k) and doubt(lines, tolerance, j, k) <= limit)
}

// How unlikely it is that two lines are one contact. These are compared in order: how many of the
// two would be blamed though they could be right, how many would be blamed at all, the gap between
// their times, and their positions.
type Doubt = (Int, Int, Duration, Int, Int)

spec fn doubt(lines: [Line], tolerance: Duration, i: Int, j: Int) -> Doubt {
  opaque

  require 0 <= i < lines.size, 0 <= j < lines.size

  (i_is_wrong, j_is_wrong) =
    (lines[i].entry.heard != lines[j].entry.sent, lines[j].entry.heard != lines[i].entry.sent)
  (
    Int(i_is_wrong and could_be_right(lines, tolerance, i))
      + Int(j_is_wrong and could_be_right(lines, tolerance, j)),
    Int(i_is_wrong) + Int(j_is_wrong),
    (lines[i].entry.at - lines[j].entry.at).abs(),
    min(i, j),
    max(i, j),
  )
}

spec fn could_be_right(lines: [Line], tolerance: Duration, i: Int) -> Bool {
  any j in 0..lines.size {
    could_pair(lines[i], lines[j], tolerance) and lines[i].entry.heard == lines[j].entry.sent
  }
}

// Returns the position of each line's partner.
pub fn pair_up(lines: [Line], tolerance: Duration) -> List<Int?> {
  claim is_pairing(lines, result, tolerance)
  claim takes_likeliest(lines, result, tolerance)

  var partners = List<Int?>.filled(lines.size, none)
  choices = likeliest_first(lines, tolerance)
  for done, (i, j) in choices {
    // The pairs so far are sound, and each choice that was passed over had a line that was taken.
    invariant is_pairing(lines, partners, tolerance)
    invariant every (a, b) in choices[..done] { is_settled(lines, partners, tolerance, a, b) }
    invariant every a in 0..lines.size {
      if partners[a] is some(b) { choices[..done].has((a, b)) or choices[..done].has((b, a)) }
    }

    // So no pair that's been made is more doubtful than this choice.
    prove every a in 0..lines.size {
      if partners[a] is some(b) {
        doubt(lines, tolerance, a, b) <= doubt(lines, tolerance, i, j)
      }
    }

    if partners[i] is none and partners[j] is none {
      partners[i] = j
      partners[j] = i
    }
  }

  partners
}

// Every two lines that could pair, both ways round.
fn candidates(lines: [Line], tolerance: Duration) -> List<(Int, Int)> {
  claim every i: Int {
    every j: Int {
      result.has((i, j))
        == (0 <= i < lines.size
          and 0 <= j < lines.size
          and could_pair(lines[i], lines[j], tolerance))
    }
  }

  routes = by_route(lines)
  var found = List<(Int, Int)>()
  for i, line in lines {
    invariant every a: Int {
      every b: Int {
        found.has((a, b))
          == (0 <= a < i and 0 <= b < lines.size and could_pair(lines[a], lines[b], tolerance))
      }
    }

    if line.station == line.entry.worked { continue }
    answers = routes.get(line.return_route()) else continue
    found.append(answers.filter(j => line.gap(lines[j]) <= tolerance).map(j => (i, j)))
  }

  found
}

// The positions of the lines that have each route.
pub fn by_route(lines: [Line]) -> Map<Route, List<Int>> {
  claim lists_routes(result, lines, lines.size)

  var routes = Map<Route, List<Int>>()
  for i, line in lines {
    invariant lists_routes(routes, lines, i)

    routes.get_or_insert(line.route(), []).push(i)
  }

  routes
}

pub spec fn lists_routes(routes: Map<Route, List<Int>>, lines: [Line], count: Int) -> Bool {
  every route: Route {
    every i: Int {
      (routes.get(route) is some(listed) and listed.has(i))
        == (0 <= i < count and lines[i].route() == route)
    }
  }
}

// A line has a choice only if two stations logged each other again within minutes. The numbers then
// say more than the clocks do. Above all, an operator isn't blamed for a miscopy if another choice
// has the very number that they heard.
fn likeliest_first(lines: [Line], tolerance: Duration) -> List<(Int, Int)> {
  claim is_permutation(result, candidates(lines, tolerance))
  claim every later, (k, l) in result {
    every (i, j) in result[..later] {
      doubt(lines, tolerance, i, j) <= doubt(lines, tolerance, k, l)
    }
  }

  pairs = candidates(lines, tolerance)
  has_match = Set.of(pairs.filter(((i, j)) => lines[i].has_copied(lines[j])).map(pair => pair.0))
  prove every i in 0..lines.size { has_match.has(i) == could_be_right(lines, tolerance, i) }
  prove every (i, j) in pairs { 0 <= i < lines.size and 0 <= j < lines.size }
  prove every (i, j) in pairs {
    weigh(lines, has_match, i, j) == doubt(lines, tolerance, i, j)
  }

  pairs.sorted_by(((i, j)) => weigh(lines, has_match, i, j))
}

// Works out `doubt`, given the lines that could be right.
fn weigh(lines: [Line], has_match: Set<Int>, i: Int, j: Int) -> Doubt {
  (blames_i, blames_j) = (not lines[i].has_copied(lines[j]), not lines[j].has_copied(lines[i]))
  unfairly = Int(blames_i and has_match.has(i)) + Int(blames_j and has_match.has(j))
  (unfairly, Int(blames_i) + Int(blames_j), lines[i].gap(lines[j]), min(i, j), max(i, j))
}
