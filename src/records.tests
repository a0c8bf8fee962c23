const header = "cow,date,milk_kg,fat_pct,protein_pct\n"

fn date(text: Str) -> Date { Date.parse(text) else panic("that's a date") }
fn today() -> Date { date("2026-06-30") }

fn test_problems(text: Str) -> List<Text> {
  var problems = List<Problem>()
  _ = read_tests(text, today(), edit problems)
  problems.map(problem => "{problem.line}: {problem.message}")
}

fn calving_problems(rows: Str) -> List<Text> {
  var problems = List<Problem>()
  _ = read_calvings("cow,calved,dried_off\n{rows}", today(), edit problems)
  problems.map(problem => "{problem.line}: {problem.message}")
}

test "a spreadsheet's export is read by its column names" {
  text = "\u{feff}Date, Cow ,note,milk_kg,protein_pct,fat_pct\r\n,,,,,\r\n"
    + "2026-06-30, 007 ,\"lame, left\",31.5,3.25,4\r\n"
  var problems = List<Problem>()
  test = TestDay { date: today().day_number(), milk: 31.5, fat: 4, protein: 3.25 }
  expect read_tests(text, today(), edit problems) == [TestResult { line: 3, cow: "007", test }]
  expect problems.is_empty()
}

test "the dry-off date may be blank" {
  var problems = List<Problem>()
  calvings = read_calvings(
    "cow,calved,dried_off\nA,1970-01-02,1970-01-02\nB,1970-01-03, \n",
    today(),
    edit problems,
  )
  expect calvings == [
    Calving { line: 2, cow: "A", calved: 1, dried_off: 1 },
    Calving { line: 3, cow: "B", calved: 2, dried_off: none },
  ]
  expect problems.is_empty()
}

test "every bad test is named by its line" {
  rows = """
    ,2026-01-01,30,4,3
    A,2026-02-30,30,4,3
    A,2026-07-01,30,4,3
    A,2026-01-01,-1,4,3
    A,2026-01-01,1000.001,4,3
    A,2026-01-01,30.0001,4,3
    A,2026-01-01,,4,3
    A,2026-01-01,30,4,101
    A,2026-01-01,30,60,41
    A,2026-01-01,1000,60,40
    """
  expect test_problems(header + rows) == [
    "2: cow: can't be blank",
    "3: date: must be a date, such as 2026-01-02",
    "4: date: 2026-07-01 is in the future",
    "5: milk_kg: must be 0 to 1000",
    "6: milk_kg: must be 0 to 1000",
    "7: milk_kg: must be a number with at most 3 decimal places",
    "8: milk_kg: is empty, but must be a number with at most 3 decimal places",
    "9: protein_pct: must be 0 to 100",
    "10: fat and protein add up to more than 100%",
  ]
}

test "a calving's dates have to be past, and in order" {
  expect calving_problems("A,2026-07-01,\nB,2026-01-01,2026-07-01\nC,2026-01-02,2026-01-01\n") == [
    "2: calved: 2026-07-01 is in the future",
    "3: dried_off: 2026-07-01 is in the future",
    "4: she's dried off before she calved",
  ]
}

test "a name that's only a no-break space is blank" {
  expect calving_problems("\u{a0},2026-01-01,") == ["2: cow: can't be blank"]
  expect test_problems("{header}\u{a0},2026-01-01,30,4,3") == ["2: cow: can't be blank"]
}

test "a broken file is refused" {
  expect test_problems("cow,date,milk_kg\n") == ["1: the header lacks fat_pct, protein_pct"]
  expect test_problems("") == ["1: the header lacks cow, date, milk_kg, fat_pct, protein_pct"]
  expect test_problems("{header}A,2026-01-01,30,5,4,3\nA,x,1,1,1\n")
    == ["2: a row has a different number of cells than the header"]
}

test "a blank row is skipped, whatever its length, and even above the header" {
  expect test_problems("{header}A,2026-01-01,30,4,3\n \n") == []
  expect test_problems(",,,,\n{header}A,2026-01-01,30,4,3\n") == []
}

test "a header that lacks a column is named by its own line" {
  expect test_problems("\n\ncow,date,milk_kg,fat_pct\n") == ["3: the header lacks protein_pct"]
}

test "a file whose meaning would have to be guessed is refused" {
  expect test_problems("cow,date,milk_kg,fat_pct,protein_pct,{each("milk_kg", " Milk_KG")}\n")
    == ["1: two columns have the same name"]
  expect test_problems("{header}\"A,2026-01-01,30,4,3\nA,2026-01-02,30,4,3\n")
    == ["2: a quote isn't closed"]
}

test "a line break doesn't excuse broken CSV, or hide the breaks after it" {
  expect test_problems("{header}A,\"\n\"\nA,2026-01-01,30,4,\"\n\"\n\"").sorted() == [
    "2: a cell can't have a line break. Remove it, or the stray quote.",
    "2: a row has a different number of cells than the header",
    "4: a cell can't have a line break. Remove it, or the stray quote.",
  ]
}

test "ditto marks don't hide the rows between them" {
  rows = "A,2026-01-01,10,4,3,lame\nA,2026-01-02,10,4,3,\"\nA,2026-01-03,90,4,3,\"\n"
  expect test_problems("{header.trim()},note\n{rows}")
    == ["3: a cell can't have a line break. Remove it, or the stray quote."]
}

// The cells are in the order of `header`, and then there's a note.
table Line       | cells: Str                           | is_read: Bool | is_refused: Bool {
  good           | "A,2026-01-01,30,4,3,"               | true          | false
  no_milk        | "A,2026-01-01,0,0,0,"                | true          | false
  like_a_comment | "#7,2026-01-01,30,4,3,"              | true          | false
  two_line_note  | "A,2026-01-01,30,4,3,\"lame\nleft\"" | false         | true
  empty          | ""                                   | false         | false
  blank_cells    | " ,,, ,,"                            | false         | false
  only_a_break   | ",,,,,\"\n\""                        | false         | true
  only_a_note    | ",,,,,sold"                          | false         | true
  only_a_cow     | "A,,,,,"                             | false         | true
  no_cow         | ",2026-01-01,30,4,3,"                | false         | true
  no_protein     | "A,2026-01-01,30,4,,"                | true          | false
  spoiled        | "A,2026-01-01,30, ,,"                | true          | false
  not_weighed    | "A,2026-01-01, ,4,3,"                | false         | true
  decimal_comma  | "A,2026-01-01,\"1,000\",4,3,"        | false         | true
  ambiguous_date | "A,01/02/2026,30,4,3,"               | false         | true
  tomorrow       | "A,2026-07-01,30,4,3,"               | false         | true
}

test "each row that isn't blank is read or refused, by its own line" (
  lines: List<Line>,
  is_windows: Bool,
  has_last_break: Bool,
) {
  line_break = if is_windows { "\r\n" } else { "\n" }
  var text = "{header.trim()},note", accepted = List<Int>(), refused = List<Int>()
  for line in lines {
    text.add(line_break)
    number = text.count("\n") + 1
    if line.is_read { accepted.push(number) }
    if line.is_refused { refused.push(number) }
    text.add(line.cells)
  }

  if has_last_break { text.add(line_break) }
  var problems = List<Problem>()
  results = read_tests(text, today(), edit problems)
  expect results.map(result => result.line) == accepted
  expect problems.map(problem => problem.line).sorted() == refused
}

// What someone may type in a column of notes. Only a spreadsheet can be trusted to pair its quotes.
table Note  | cell: Str                                  | has_stray_quote: Bool {
  blank     | ""                                         | false
  plain     | "lame"                                     | false
  quoted    | "\"lame, left\""                           | false
  list      | "\"lame, left,\nfed hay, oats, a, b, c, d\"" | false
  diary     | "\"2026-01-01, lame\n2026-01-02, better\"" | false
  ditto     | "\""                                       | true
  left_open | "\"lame"                                   | true
  inches    | "cut of 2\""                               | true
}

type FewNotes = List<Note> where it.size <= 6
type Position = Int where 0 <= it <= 5

fn with_note(row: Str, note: Note, position: Position) -> Text {
  var cells: List<Text> = row.split(',').map(cell => copy cell)
  cells.insert(min(position, cells.size), note.cell)
  "{cells.join(",")}\n"
}

test "whatever the notes say, a file is read in full or refused" (
  heading: Note,
  notes: FewNotes,
  position: Position,
) {
  var lactations = with_note("cow,calved,dried_off", heading, position)
  var tests = with_note(header.trim(), heading, position), cows = List<Text>()
  for i, note in notes {
    cows.push("{i}")
    lactations.add(with_note("{i},2026-01-01,", note, position))
    tests.add(with_note("{i},2026-01-01,30,4,3", note, position))
  }

  var problems = List<Problem>()
  calvings = read_calvings(lactations, today(), edit problems)
  results = read_tests(tests, today(), edit problems)
  expect calvings.map(each => each.cow) == cows or problems.any(each => each.source is :lactations)
  expect results.map(each => each.cow) == cows or problems.any(each => each.source is :tests)
  if not heading.has_stray_quote and not notes.any(note => note.has_stray_quote) {
    expect problems.size == 2 * ([heading] + notes).count(note => note.cell.has('\n'))
  }
}

table Blank | cell: Str {
  empty     | ""
  spaces    | " \t"
  no_break  | "\u{a0}"
  quoted    | "\" \""
}

type BlankRow = List<Blank> where it.size <= 8

test "blank rows, anywhere and of any length, change nothing but the line numbers" (
  lines: List<Line>,
  blank_rows: List<(Size, BlankRow)>,
  is_header_sound: Bool,
  is_windows: Bool,
  has_byte_order_mark: Bool,
) {
  var rows: List<Text> = lines.map(line => copy line.cells)
  rows.insert(0, if is_header_sound { "{header.trim()},note" } else { "cow,date" })
  var padded = copy rows
  for (at, blanks) in blank_rows {
    padded.insert(at % (padded.size + 1), blanks.map(blank => blank.cell).join(","))
  }

  start = if has_byte_order_mark { "\u{feff}" } else { "" }
  line_break = if is_windows { "\r\n" } else { "\n" }
  expect outcomes(start + padded.join(line_break)) == outcomes(start + rows.join(line_break))
}

// What was read and refused, each after the text of the line that it names.
fn outcomes(text: Str) -> List<Text> {
  lines = text.trim_prefix("\u{feff}").lines()
  var problems = List<Problem>()
  results = read_tests(text, today(), edit problems)
  results.map(each => "{lines[each.line - 1]}: {each.cow} {each.test}")
    + problems.map(each => "{lines[each.line - 1]}: {each.message}")
}

test "fat, protein or both may be blank, with any kind of space" {
  fat = each(Blank.all).cell
  protein = each(Blank.all).cell
  rows = "A,1970-01-02,30,{fat},100\nA,1970-01-03,30,0,{protein}\nA,1970-01-04,30,{fat},{protein}"
  var problems = List<Problem>()
  expect read_tests(header + rows, today(), edit problems).map(each => each.test) == [
    TestDay { date: 1, milk: 30, fat: none, protein: 100 },
    TestDay { date: 2, milk: 30, fat: 0, protein: none },
    TestDay { date: 3, milk: 30, fat: none, protein: none },
  ]
  expect problems.is_empty()
}

test "a blank excuses nothing else in its row" {
  blank = each(Blank.all).cell
  rows = [
    "A,2026-01-01,{blank},{blank},{blank}",
    "A,2026-01-01,30,{blank},101",
    "A,2026-01-01,30,{each("-", "NA", "null", "4\u{a0}")},{blank}",
    "A,2026-07-01,30,{blank},{blank}",
  ]
  problems = test_problems(header + rows.join("\n"))
  expect problems[0].starts_with("2: milk_kg: ")
  expect problems[1..] == [
    "3: protein_pct: must be 0 to 100",
    "4: fat_pct: must be a number with at most 3 decimal places",
    "5: date: 2026-07-01 is in the future",
  ]
}

// How a row may be typed. It needn't be right to be owed a reading or a refusal.
data TypedRow {
  date: Spelling,
  note: Note,
  position: Position,
  lacks_last_cell: Bool,
  ending: Ending,
}

table Spelling | date: Str {
  plain        | "2026-01-01"
  midnight     | "2026-01-01 00:00:00"
  zoned        | "2026-01-01+01:00"
  mistyped     | "01/01/2026"
}

table Ending | text: Str {
  unix       | "\n"
  windows    | "\r\n"
  old_mac    | "\r"
}

type FewRows = List<TypedRow> where it.size <= 3

test "quotes never hide a row without a refusal" (first: TypedRow, others: FewRows) {
  // Drawn quotes seldom pair up, so each row is also tried in the first one's column, with its
  // note.
  is_paired = each(false, true)
  rows = [first] + others
  var tests = with_note("{header.trim()},vet", :plain, first.position)
  var lactations = with_note("cow,calved,dried_off,x,y,vet", :plain, first.position)
  for row in rows {
    noted = if is_paired { first } else { row }
    for (is_test, numbers) in [(true, "30,4,3"), (false, ",,")] {
      cells = "A,{row.date.date},{numbers}{if row.lacks_last_cell { "" } else { "," }}"
      edit file = if is_test { tests } else { lactations }
      file.add(with_note(cells, noted.note, noted.position).trim_suffix("\n") + row.ending.text)
    }
  }

  var in_tests = List<Problem>(), in_lactations = List<Problem>()
  expect read_tests(tests, today(), edit in_tests).size == rows.size or not in_tests.is_empty()
  expect read_calvings(lactations, today(), edit in_lactations).size == rows.size
    or not in_lactations.is_empty()
}

table Shape | cells: Str {
  full      | "A,2026-01-01,30,4,3,"
  blank     | ",,,,,"
  short     | ""
}

// Which of a row's cells gets a line break, and of what kind.
type Break = (Position, Ending)

test "just the rows with a line break are refused for one, each by its first line" (
  above: List<Break?>,
  in_header: Break?,
  below: List<(Shape, Break?)>,
) {
  rows: List<(Text, Break?)> = above.first_items(2).map(at => (copy Shape.blank.cells, at))
    + [("{header.trim()},note", in_header)]
    + below.map(((shape, at)) => (copy shape.cells, at))
  var text = "", expected = List<Text>()
  for (row, line_break) in rows {
    var cells: List<Text> = row.split(',').map(cell => copy cell)
    if line_break is some((position, ending)) {
      at = position % cells.size
      cells[at] = "\"{cells[at]}{ending.text}\""
      expected.push(
        "{text.count("\n") + 1}: a cell can't have a line break. Remove it, or the stray quote."
      )
    }

    text.add("{cells.join(",")}\n")
  }

  expect test_problems(text).filter(problem => problem.contains("line break")) == expected
}
