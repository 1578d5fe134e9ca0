fn with_points(scored: Int, missing: Int = 0) -> Tally {
  Tally { scored, missing, miscopied: 0, repeated: 0 }
}

test "equal points share a place, however many contacts were lost" {
  ranked = rank([
    ("K4DI", with_points(0)),
    ("W1AW", with_points(2)),
    ("N3CY", with_points(5)),
    ("K2BO", with_points(2, missing: 9)),
  ])
  expect ranked.map(it => "{it.place} {it.call}") == ["1 N3CY", "2 K2BO", "2 W1AW", "4 K4DI"]
  expect rank([]) == []
}
