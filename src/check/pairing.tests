import /share/contest { Minute }
import /share/entry { Serial }

pub const ann: Callsign = "W1AW"
pub const bo: Callsign = "K2BO"
pub const cy: Callsign = "N3CY"

pub fn line(minute: Int, station: Callsign, worked: Callsign, sent: Serial, heard: Serial) -> Line {
  at = Minute.of(Moment.epoch() + minute * 1m) else panic("not a minute")
  Line { station, entry: Entry { at, worked, sent, heard } }
}

test "entries pair up to the tolerance, whichever clock is ahead, and whatever their numbers" {
  anns = line(10, ann, bo, 1, each(5, 9))
  expect pair_up([anns, line(each(7, 10, 13), bo, ann, 5, 1)], 3m) == [1, 0]
  expect pair_up([anns, line(each(6, 14), bo, ann, 5, 1)], 3m) == [none, none]
}

test "entries pair only if each names the other's station" {
  expect pair_up([], 3m) == []
  expect pair_up([line(0, ann, bo, 1, 1), line(0, each(bo, cy), cy, 1, 1)], 3m) == [none, none]
  expect pair_up([line(0, ann, bo, 1, 1), line(0, cy, ann, 1, 1)], 3m) == [none, none]

  // Correcting a station's callsign can leave it in its own log.
  expect pair_up([line(0, ann, ann, 1, 1), line(0, ann, ann, 1, 1)], 3m) == [none, none]
}

test "an entry that's logged twice pairs once, with the nearer or else the earlier" {
  twice = [line(10, ann, bo, 1, 5), line(12, ann, bo, 1, 5)]
  expect pair_up(twice + [line(11, bo, ann, 5, 1)], 3m) == [2, none, 0]
  expect pair_up(twice + [line(12, bo, ann, 5, 1)], 3m) == [none, 2, 1]
}

test "numbers that agree count for more than times that do" {
  lines = [
    line(10, ann, bo, 1, 5),
    line(12, ann, bo, 2, 6),
    line(12, bo, ann, 5, 1),
    line(14, bo, ann, 6, 2),
  ]
  expect pair_up(lines, 3m) == [2, 3, 0, 1]
}

test "one number that agrees counts for more than none" {
  (nearer, further) = (line(10, bo, ann, 4, 88), line(12, bo, ann, 5, 1))
  expect pair_up([line(10, ann, bo, 1, 99), nearer, further], 3m) == [2, none, 0]
}

test "a partner's mistyped entry isn't turned into a miscopy of mine by being logged again" {
  (mistyped, again) = (line(10, bo, ann, 5, 11), line(11, bo, ann, 6, 1))
  expect pair_up([mistyped, again, line(11, ann, bo, 1, 5)], 3m) == [2, none, 0]
}
