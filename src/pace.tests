import ./helpers { march, weekdays }

// Each entry is a day in March, its knots, and the order's number.
fn measured(entries: [(Int, Size, Int)]) -> (Int, Int)? {
  log = entries.map(((day, knots, number)) => LoggedDay {
    day: march(day),
    knots,
    order_numbers: [number],
  })

  measure(log, weekdays()).map(it => (Int(it.pace), Int(it.days)))
}

test "three days are enough, and a weekend isn't a pause" {
  expect measured([]) is none
  expect measured([(4, 6_000, 1), (5, 7_000, 1)]) is none
  expect measured([(4, 6_000, 1), (5, 7_000, 1), (8, 9_000, 1)]) == some((7_333, 3))
}

test "days that are skipped in mid-carpet slow the pace" {
  expect measured([(1, 6_000, 1), (3, 6_000, 1), (5, 6_000, 1)]) == some((3_600, 5))
}

test "waiting for the next carpet doesn't" {
  expect measured([(1, 6_000, 1), (2, 6_000, 1), (5, 6_000, 2)]) == some((6_000, 3))
}

test "a pause of five working days counts, and a longer one is a break" {
  expect measured([(1, 6_000, 1), (2, 6_000, 1), (10, 6_000, 1)]) == some((2_250, 8))
  expect measured([(1, 6_000, 1), (2, 6_000, 1), (11, 6_000, 1)]) == some((6_000, 3))
}

test "the slowest loom still has a pace" {
  expect measured([(1, 1, 1), (3, 1, 1), (5, 1, 1)]) == some((1, 5))
}
