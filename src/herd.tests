import ./marks

// Numbers each file's lines from 1.
fn herd_of(
  calvings: [(Str, DayNumber, DayNumber?)],
  tests: [(Str, DayNumber)],
) -> (Herd, List<Text>) {
  var calving_rows = List<Calving>(), test_rows = List<TestResult>(), problems = List<Problem>()
  for i, (cow, calved, dried_off) in calvings {
    calving_rows.push(Calving { line: i + 1, cow, calved, dried_off })
  }

  for i, (cow, date) in tests {
    test = TestDay { date, milk: 20, fat: 4, protein: 3 }
    test_rows.push(TestResult { line: i + 1, cow, test })
  }

  herd = assemble(calving_rows, test_rows, edit problems)
  (herd, described(problems))
}

fn described(problems: [Problem]) -> List<Text> {
  problems.map(problem => "{problem.source.name} {problem.line}: {problem.message}")
}

fn Cow.test_dates(self) -> List<List<DayNumber>> {
  @lactations.map(lactation => lactation.tests.map(test => test.date))
}

test "records in any order go to the right cow and lactation" {
  (herd, problems) = herd_of(
    [("B", 400, none), ("A", 0, none), ("B", 0, none)],
    [("B", 400), ("A", 30), ("B", 399), ("B", 0), ("A", 10)],
  )

  expect herd.cows.map(cow => cow.name) == ["B", "A"]
  expect herd.cows[0].test_dates() == [[0, 399], [400]]
  expect herd.cows[1].test_dates() == [[10, 30]]
  expect problems.is_empty() and herd.left_out.is_empty()
}

test "a test that fits no lactation is left out, with the reason" {
  (herd, problems) = herd_of([("A", 10, 20)], [("a", 15), ("A", 21), ("A", 20), ("A", 9)])
  expect herd.cows[0].test_dates() == [[20]]
  expect problems.is_empty()
  expect described(herd.left_out) == [
    "tests 1: left out the test of cow a on 1970-01-16: she isn't in the lactations file",
    "tests 2: left out the test of cow A on 1970-01-22: she was dry then",
    "tests 4: left out the test of cow A on 1970-01-10: it's before her first listed calving",
  ]
}

test "records that contradict each other are problems" {
  expect herd_of([("A", 0, 5), ("A", 0, none)], []).1
    == ["lactations 2: cow A has the same calving on line 1"]
  expect herd_of([("A", 9, none), ("A", 0, each(9, 10))], []).1
    == ["lactations 2: cow A has to be dried off before her next calving, on line 1"]
  expect herd_of([("A", 9, none), ("A", 0, 8)], []).1 == []
  expect herd_of([("A", 0, none)], [("A", 5), ("A", 1), ("A", 5)]).1
    == ["tests 3: cow A has a test on the same date on line 1"]
}

// With so few names and dates, records often clash, or fall on each other's boundaries.
type Name = ann | bea | cat
type NearDate = Int where 0 <= it <= 11
type FewCalvings = List<(Name, NearDate, NearDate?)> where it.size <= 5
type FewTests = List<(Name, NearDate)> where it.size <= 8

test "jumbled records are sorted out as they would be by hand" (
  spells: FewCalvings,
  visits: FewTests,
) {
  var calvings = List<(Str, DayNumber, DayNumber?)>(), tests = List<(Str, DayNumber)>()
  for (cow, calved, days) in spells {
    calvings.push((cow.name, calved, days.map(n => DayNumber(calved + n))))
  }

  for (cow, date) in visits { tests.push((cow.name, date)) }
  (herd, problems) = herd_of(calvings, tests)

  var names = List<Text>()
  for (cow, _, _) in calvings { names.push_unique(cow) }
  expect herd.cows.map(cow => cow.name) == names

  var left_out = List<Text>(), repeats = List<Text>()
  for i, (cow, date) in tests {
    if reason_by_hand(cow, date, calvings) is some(reason) {
      left_out.push(
        "tests {i + 1}: left out the test of cow {cow} on {Date.from_day_number(date)}: {reason}"
      )
    }

    if names.has(cow) and tests[..i].find_last_where(other => other == tests[i]) is some(at) {
      repeats.push("tests {i + 1}: cow {cow} has a test on the same date on line {at + 1}")
    }
  }

  expect problems.filter(problem => problem.starts_with("tests")).sorted() == repeats.sorted()
  if problems.is_empty() { expect described(herd.left_out) == left_out }
}

fn reason_by_hand(cow: Str, date: DayNumber, calvings: [(Str, DayNumber, DayNumber?)]) -> Text? {
  own = calvings.filter(calving => calving.0 == cow)
  if own.is_empty() { return "she isn't in the lactations file" }
  earlier = own.filter(calving => calving.1 <= date)
  latest = earlier.max_by(calving => calving.1) else return "it's before her first listed calving"
  if latest.2 is some(dried_off) and dried_off < date { "she was dry then" } else { none }
}

type DaysBetweenTests = Int where 1 <= it <= 40
type DaysLate = Int where 0 <= it <= 150

// She really calved on date 1000, and has been tested at least every 40 days since.
test "a total that loses a test to a late calving date never looks complete" (
  gaps: [DaysBetweenTests; 8],
  days_late: DaysLate,
  is_first_calving: Bool,
) {
  var dates: List<DayNumber> = [999 + gaps[0]]
  while dates[dates.size - 1] < 1200 { dates.push(dates[dates.size - 1] + gaps[dates.size % 8]) }

  var calvings: List<(Str, DayNumber, DayNumber?)> = [("A", 1000 + days_late, 1240)]
  if not is_first_calving { calvings.push(("A", 600, 940)) }
  (herd, _) = herd_of(calvings, dates.map(date => ("A", date)))
  latest = herd.cows[0].lactations.last() else never
  expect marks.of(latest).is_empty() == (latest.tests.size == dates.size)
}

fn milk_while_dry(calvings: [(Str, DayNumber, DayNumber?)], date: DayNumber) -> List<Bool> {
  herd_of(calvings, [("A", date)]).0.cows[0].lactations.map(each => each.gave_milk_while_dry)
}

test "only a left-out test counts against a calving, and only against her next" {
  expect milk_while_dry([("A", 0, 50), ("A", 100, none)], each(60, 99)) == [true, true]
  expect milk_while_dry([("A", 0, 50), ("A", 100, none)], 59) == [true, false]
  expect milk_while_dry([("A", 0, 50), ("A", 100, none)], 100) == [false, false]
  expect milk_while_dry([("A", 0, each(90, none)), ("A", 100, none)], 90) == [false, false]
  expect milk_while_dry([("A", 90, 95), ("A", 100, none)], 80) == [true, false]
  expect milk_while_dry([("A", 0, 50), ("A", 90, 95), ("A", 100, none)], 80) == [true, true, false]
  expect milk_while_dry([("A", 100, none)], 59) == [false]
}
