const header = "cow,date,milk_kg,fat_pct,protein_pct\n"

fn date(text: Str) -> Date { Date.parse(text) else panic("that's a date") }
fn today() -> Date { date("2026-06-30") }

fn test_problems(text: Str) -> List<Text> {
  var problems = List<Problem>()
  _ = read_tests(text, today(), edit problems)
  problems.map(problem => "{problem.line}: {problem.message}")
}

fn calving_problems(rows: Str) -> List<Text> {
  var problems = List<Problem>()
  _ = read_calvings("cow,calved,dried_off\n{rows}", today(), edit problems)
  problems.map(problem => "{problem.line}: {problem.message}")
}

test "a spreadsheet's export is read by its column names" {
  text = "\u{feff}Date, Cow ,note,milk_kg,protein_pct,fat_pct\r\n,,,,,\r\n"
    + "2026-06-30, 007 ,\"lame, left\",31.5,3.25,4\r\n"
  var problems = List<Problem>()
  test = TestDay { date: today().day_number(), milk: 31.5, fat: 4, protein: 3.25 }
  expect read_tests(text, today(), edit problems) == [TestResult { line: 3, cow: "007", test }]
  expect problems.is_empty()
}

test "the dry-off date may be blank" {
  var problems = List<Problem>()
  calvings = read_calvings(
    "cow,calved,dried_off\nA,1970-01-02,1970-01-02\nB,1970-01-03, \n",
    today(),
    edit problems,
  )
  expect calvings == [
    Calving { line: 2, cow: "A", calved: 1, dried_off: 1 },
    Calving { line: 3, cow: "B", calved: 2, dried_off: none },
  ]
  expect problems.is_empty()
}

test "every bad test is named by its line" {
  rows = """
    ,2026-01-01,30,4,3
    A,2026-02-30,30,4,3
    A,2026-07-01,30,4,3
    A,2026-01-01,-1,4,3
    A,2026-01-01,1000.001,4,3
    A,2026-01-01,30.0001,4,3
    A,2026-01-01,30,,3
    A,2026-01-01,30,4,101
    A,2026-01-01,30,60,41
    A,2026-01-01,1000,60,40
    """
  expect test_problems(header + rows) == [
    "2: cow: can't be blank",
    "3: date: must be a date, such as 2026-01-02",
    "4: date: 2026-07-01 is in the future",
    "5: milk_kg: must be 0 to 1000",
    "6: milk_kg: must be 0 to 1000",
    "7: milk_kg: must be a number with at most 3 decimal places",
    "8: fat_pct: is empty, but must be a number with at most 3 decimal places",
    "9: protein_pct: must be 0 to 100",
    "10: fat and protein add up to more than 100%",
  ]
}

test "a calving's dates have to be past, and in order" {
  expect calving_problems("A,2026-07-01,\nB,2026-01-01,2026-07-01\nC,2026-01-02,2026-01-01\n") == [
    "2: calved: 2026-07-01 is in the future",
    "3: dried_off: 2026-07-01 is in the future",
    "4: she's dried off before she calved",
  ]
}

test "a broken file is refused" {
  expect test_problems("cow,date,milk_kg\n") == ["1: the header lacks fat_pct, protein_pct"]
  expect test_problems("") == ["1: the header lacks cow, date, milk_kg, fat_pct, protein_pct"]
  expect test_problems("{header}A,2026-01-01,30,5,4,3\nA,x,1,1,1\n")
    == ["2: a row has a different number of cells than the header"]
}
