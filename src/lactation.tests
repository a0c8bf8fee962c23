import ./fixtures { kilogram, lactation_with, spoiled, test_day }

test "lines are drawn between weights, and not between percentages" {
  lactation = lactation_with([
    TestDay { date: 1, milk: 40, fat: 3, protein: 2.5 },
    TestDay { date: 3, milk: 10, fat: 6, protein: 5 },
  ])

  expect lactation.total(:milk) == (40 + 25 + 10) * kilogram
  expect lactation.total(:fat) == (1200 + 900 + 600) * kilogram / 1000
  expect lactation.total(:protein) == (1000 + 750 + 500) * kilogram / 1000
}

test "the last test is carried on to dry-off, but not past day 305" {
  for (dried_off, days) in [(10, 10), (304, 304), (305, 305), (306, 305), (900, 305)] {
    expect lactation_with([test_day(10)], dried_off).total(:milk) == days * 20 * kilogram
  }
}

test "with no dry-off date, counting stops at the last test" {
  expect lactation_with([test_day(10), test_day(40)]).total(:milk) == 40 * 20 * kilogram
  expect lactation_with([test_day(10), test_day(40)], next_calving: 400).total(:milk)
    == 40 * 20 * kilogram
}

test "an interval that crosses day 305 is split there" {
  lactation = lactation_with([test_day(300, 20), test_day(310, 10), test_day(340, 99)])
  expect lactation.total(:milk) == (300 * 20 + 19 + 18 + 17 + 16 + 15) * kilogram
}

test "tests in the dry period and in other lactations don't shape the line" {
  tests = [test_day(0, 99), test_day(100), test_day(201, 99), test_day(260, 99)]
  expect lactation_with(tests, dried_off: 200, next_calving: 260).total(:milk)
    == 200 * 20 * kilogram
}

test "a lactation with no tests has no total" {
  expect lactation_with([], dried_off: 200).total(each(Component.all)) is none
}

test "the fat and protein lines each pass over their own blanks" {
  lactation = lactation_with([
    TestDay { date: 1, milk: 10, fat: 4, protein: none },
    TestDay { date: 2, milk: 50, fat: none, protein: 2 },
    TestDay { date: 3, milk: 20, fat: 4, protein: 3 },
    spoiled(4, 30),
  ])

  expect lactation.total(:milk) == (10 + 50 + 20 + 30) * kilogram
  expect lactation.total(:fat) == (400 + 600 + 800 + 800) * kilogram / 1000
  expect lactation.total(:protein) == (1000 + 1000 + 600 + 600) * kilogram / 1000
}

test "a line passes over blanks on day 305 and after it" {
  lactation = lactation_with([test_day(300, 20), spoiled(305), spoiled(307), test_day(310, 10)])
  expect lactation.total(:milk) == 305 * 20 * kilogram
  expect lactation.total(:fat) == (300 * 20 + 19 + 18 + 17 + 16 + 15) * kilogram * 4 / 100
}

test "a line doesn't reach past dry-off for a number" {
  tests = [test_day(100), spoiled(190), test_day(201, 99), test_day(260, 99)]
  expect lactation_with(tests, dried_off: 200, next_calving: 260).total(:fat) == 160 * kilogram
}

test "with only blanks there's no total, though 0 gives one" {
  lactation = lactation_with([spoiled(10), TestDay { date: 20, milk: 20, fat: none, protein: 0 }])
  expect lactation.total(:milk) == 20 * 20 * kilogram
  expect lactation.total(:fat) is none
  expect lactation.total(:protein) == 0
}
