import time { DayNumber }

// Numbers each file's lines from 1.
fn herd_of(
  calvings: [(Str, DayNumber, DayNumber?)],
  tests: [(Str, DayNumber)],
) -> (Herd, List<Text>) {
  var calving_rows = List<Calving>(), test_rows = List<TestResult>(), problems = List<Problem>()
  for i, (cow, calved, dried_off) in calvings {
    calving_rows.push(Calving { line: i + 1, cow, calved, dried_off })
  }

  for i, (cow, date) in tests {
    test = TestDay { date, milk: 20, fat: 4, protein: 3 }
    test_rows.push(TestResult { line: i + 1, cow, test })
  }

  herd = assemble(calving_rows, test_rows, edit problems)
  (herd, described(problems))
}

fn described(problems: [Problem]) -> List<Text> {
  problems.map(problem => "{problem.source.name} {problem.line}: {problem.message}")
}

fn Cow.test_dates(self) -> List<List<DayNumber>> {
  @lactations.map(lactation => lactation.tests.map(test => test.date))
}

test "records in any order go to the right cow and lactation" {
  (herd, problems) = herd_of(
    [("B", 400, none), ("A", 0, none), ("B", 0, none)],
    [("B", 400), ("A", 30), ("B", 399), ("B", 0), ("A", 10)],
  )

  expect herd.cows.map(cow => cow.name) == ["B", "A"]
  expect herd.cows[0].test_dates() == [[0, 399], [400]]
  expect herd.cows[1].test_dates() == [[10, 30]]
  expect problems.is_empty() and herd.left_out.is_empty()
}

test "a test that fits no lactation is left out, with the reason" {
  (herd, problems) = herd_of([("A", 10, 20)], [("a", 15), ("A", 21), ("A", 20), ("A", 9)])
  expect herd.cows[0].test_dates() == [[20]]
  expect problems.is_empty()
  expect described(herd.left_out) == [
    "tests 1: left out the test of cow a on 1970-01-16: she isn't in the lactations file",
    "tests 2: left out the test of cow A on 1970-01-22: she was dry then",
    "tests 4: left out the test of cow A on 1970-01-10: it's before her first listed calving",
  ]
}

test "records that contradict each other are problems" {
  expect herd_of([("A", 0, 5), ("A", 0, none)], []).1
    == ["lactations 2: cow A has the same calving on line 1"]
  expect herd_of([("A", 9, none), ("A", 0, each(9, 10))], []).1
    == ["lactations 2: cow A has to be dried off before her next calving, on line 1"]
  expect herd_of([("A", 9, none), ("A", 0, 8)], []).1 == []
  expect herd_of([("A", 0, none)], [("A", 5), ("A", 1), ("A", 5)]).1
    == ["tests 3: cow A has a test on the same date on line 1"]
}
