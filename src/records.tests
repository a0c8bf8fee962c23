pub const header = "cow,date,milk_kg,fat_pct,protein_pct\n"

fn date(text: Str) -> Date { Date.parse(text) else panic("that's a date") }
pub fn today() -> Date { date("2026-06-30") }

pub fn test_problems(text: Str) -> List<Text> {
  var problems = List<Problem>()
  _ = read_tests(text, today(), edit problems)
  problems.map(problem => "{problem.line}: {problem.message}")
}

fn calving_problems(rows: Str) -> List<Text> {
  var problems = List<Problem>()
  _ = read_calvings("cow,calved,dried_off\n{rows}", today(), edit problems)
  problems.map(problem => "{problem.line}: {problem.message}")
}

// The cells are in the order of `header`, and then there's a note.
pub table Line   | cells: Str                           | is_read: Bool | is_refused: Bool {
  good           | "A,2026-01-01,30,4,3,"               | true          | false
  no_milk        | "A,2026-01-01,0,0,0,"                | true          | false
  like_a_comment | "#7,2026-01-01,30,4,3,"              | true          | false
  two_line_note  | "A,2026-01-01,30,4,3,\"lame\nleft\"" | false         | true
  empty          | ""                                   | false         | false
  blank_cells    | " ,,, ,,"                            | false         | false
  only_a_break   | ",,,,,\"\n\""                        | false         | true
  only_a_note    | ",,,,,sold"                          | false         | true
  only_a_cow     | "A,,,,,"                             | false         | true
  no_cow         | ",2026-01-01,30,4,3,"                | false         | true
  no_protein     | "A,2026-01-01,30,4,,"                | true          | false
  spoiled        | "A,2026-01-01,30, ,,"                | true          | false
  not_weighed    | "A,2026-01-01, ,4,3,"                | false         | true
  decimal_comma  | "A,2026-01-01,\"1,000\",4,3,"        | false         | true
  ambiguous_date | "A,01/02/2026,30,4,3,"               | false         | true
  tomorrow       | "A,2026-07-01,30,4,3,"               | false         | true
}

pub table Blank | cell: Str {
  empty         | ""
  spaces        | " \t"
  no_break      | "\u{a0}"
  quoted        | "\" \""
}

test "a spreadsheet's export is read by its column names" {
  text = "\u{feff}Date, Cow ,note,milk_kg,protein_pct,fat_pct\r\n,,,,,\r\n"
    + "2026-06-30, 007 ,\"lame, left\",31.5,3.25,4\r\n"
  var problems = List<Problem>()
  test = TestDay { date: today().day_number(), milk: 31.5, fat: 4, protein: 3.25 }
  expect read_tests(text, today(), edit problems) == [TestResult { line: 3, cow: "007", test }]
  expect problems.is_empty()
}

test "the dry-off date may be blank" {
  var problems = List<Problem>()
  calvings = read_calvings(
    "cow,calved,dried_off\nA,1970-01-02,1970-01-02\nB,1970-01-03, \n",
    today(),
    edit problems,
  )
  expect calvings == [
    Calving { line: 2, cow: "A", calved: 1, dried_off: 1 },
    Calving { line: 3, cow: "B", calved: 2, dried_off: none },
  ]
  expect problems.is_empty()
}

test "every bad test is named by its line" {
  rows = """
    ,2026-01-01,30,4,3
    A,2026-02-30,30,4,3
    A,2026-07-01,30,4,3
    A,2026-01-01,-1,4,3
    A,2026-01-01,1000.001,4,3
    A,2026-01-01,30.0001,4,3
    A,2026-01-01,,4,3
    A,2026-01-01,30,4,101
    A,2026-01-01,30,60,41
    A,2026-01-01,1000,60,40
    """
  expect test_problems(header + rows) == [
    "2: cow: can't be blank",
    "3: date: must be a date, such as 2026-01-02",
    "4: date: 2026-07-01 is in the future",
    "5: milk_kg: must be 0 to 1000",
    "6: milk_kg: must be 0 to 1000",
    "7: milk_kg: must be a number with at most 3 decimal places",
    "8: milk_kg: is empty, but must be a number with at most 3 decimal places",
    "9: protein_pct: must be 0 to 100",
    "10: fat and protein add up to more than 100%",
  ]
}

test "a calving's dates have to be past, and in order" {
  expect calving_problems("A,2026-07-01,\nB,2026-01-01,2026-07-01\nC,2026-01-02,2026-01-01\n") == [
    "2: calved: 2026-07-01 is in the future",
    "3: dried_off: 2026-07-01 is in the future",
    "4: she's dried off before she calved",
  ]
}

test "a name that's only a no-break space is blank" {
  expect calving_problems("\u{a0},2026-01-01,") == ["2: cow: can't be blank"]
  expect test_problems("{header}\u{a0},2026-01-01,30,4,3") == ["2: cow: can't be blank"]
}

test "a broken file is refused" {
  expect test_problems("cow,date,milk_kg\n") == ["1: the header lacks fat_pct, protein_pct"]
  expect test_problems("") == ["1: the header lacks cow, date, milk_kg, fat_pct, protein_pct"]
  expect test_problems("{header}A,2026-01-01,30,5,4,3\nA,x,1,1,1\n")
    == ["2: a row has a different number of cells than the header"]
}

test "a header that lacks a column is named by its own line" {
  expect test_problems("\n\ncow,date,milk_kg,fat_pct\n") == ["3: the header lacks protein_pct"]
}

test "a file whose meaning would have to be guessed is refused" {
  expect test_problems("cow,date,milk_kg,fat_pct,protein_pct,{each("milk_kg", " Milk_KG")}\n")
    == ["1: two columns have the same name"]
  expect test_problems("{header}\"A,2026-01-01,30,4,3\nA,2026-01-02,30,4,3\n")
    == ["2: a quote isn't closed"]
}

test "each row that isn't blank is read or refused, by its own line" (
  lines: List<Line>,
  is_windows: Bool,
  has_last_break: Bool,
) {
  line_break = if is_windows { "\r\n" } else { "\n" }
  var text = "{header.trim()},note", accepted = List<Int>(), refused = List<Int>()
  for line in lines {
    text.add(line_break)
    number = text.count("\n") + 1
    if line.is_read { accepted.push(number) }
    if line.is_refused { refused.push(number) }
    text.add(line.cells)
  }

  if has_last_break { text.add(line_break) }
  var problems = List<Problem>()
  results = read_tests(text, today(), edit problems)
  expect results.map(result => result.line) == accepted
  expect problems.map(problem => problem.line).sorted() == refused
}

test "fat, protein or both may be blank, with any kind of space" {
  fat = each(Blank.all).cell
  protein = each(Blank.all).cell
  rows = "A,1970-01-02,30,{fat},100\nA,1970-01-03,30,0,{protein}\nA,1970-01-04,30,{fat},{protein}"
  var problems = List<Problem>()
  expect read_tests(header + rows, today(), edit problems).map(each => each.test) == [
    TestDay { date: 1, milk: 30, fat: none, protein: 100 },
    TestDay { date: 2, milk: 30, fat: 0, protein: none },
    TestDay { date: 3, milk: 30, fat: none, protein: none },
  ]
  expect problems.is_empty()
}

test "a blank excuses nothing else in its row" {
  blank = each(Blank.all).cell
  rows = [
    "A,2026-01-01,{blank},{blank},{blank}",
    "A,2026-01-01,30,{blank},101",
    "A,2026-01-01,30,{each("-", "NA", "null", "4\u{a0}")},{blank}",
    "A,2026-07-01,30,{blank},{blank}",
  ]
  problems = test_problems(header + rows.join("\n"))
  expect problems[0].starts_with("2: milk_kg: ")
  expect problems[1..] == [
    "3: protein_pct: must be 0 to 100",
    "4: fat_pct: must be a number with at most 3 decimal places",
    "5: date: 2026-07-01 is in the future",
  ]
}
