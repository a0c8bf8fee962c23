test "the line is level outside the tests, and straight between them" {
  curve = Curve([
    Point { day: 3, weight: 10 },
    Point { day: 6, weight: 40 },
    Point { day: 8, weight: 20 },
  ])
  expected = [10, 10, 10, 20, 30, 40, 30, 20, 20]
  for index, weight in expected { expect curve.yield_on(index + 1) == weight }
  expect curve.total_through(9) == 190
}

test "one test stands for every day" {
  expect Curve([Point { day: each(1, 150, 400), weight: 7 }]).total_through(305) == 7 * 305
}

test "a test after the cutoff shapes the line, but its days aren't counted" {
  curve = Curve([Point { day: 300, weight: 100 }, Point { day: 310, weight: 0 }])
  expect curve.total_through(305) == 300 * 100 + 90 + 80 + 70 + 60 + 50
}

test "a day's yield is rounded up, whichever way the line slopes" {
  expect Curve([Point { day: 1, weight: 0 }, Point { day: 4, weight: 1 }]).yield_on(2) == 1
  expect Curve([Point { day: 1, weight: 1 }, Point { day: 4, weight: 0 }]).yield_on(3) == 1
}

test "the largest weights and the longest interval fit" {
  tonne = 1_000_000_000_000_000
  curve = Curve([Point { day: 1, weight: tonne }, Point { day: 4_000_000, weight: 0 }])
  expect 304 * tonne < curve.total_through(305) < 305 * tonne
}
