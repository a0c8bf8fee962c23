// Blank rows and line breaks, as seen by the readers of the two files.
import ./records { Blank, Line, Problem, header, read_calvings, read_tests, test_problems, today }

type BlankRow = List<Blank> where it.size <= 8

// What was read and refused, each after the text of the line that it names.
fn outcomes(text: Str) -> List<Text> {
  lines = text.trim_prefix("\u{feff}").lines()
  var problems = List<Problem>()
  results = read_tests(text, today(), edit problems)
  results.map(each => "{lines[each.line - 1]}: {each.cow} {each.test}")
    + problems.map(each => "{lines[each.line - 1]}: {each.message}")
}

// What someone may type in a column of notes. Only a spreadsheet can be trusted to pair its quotes.
table Note  | cell: Str                                  | has_stray_quote: Bool {
  blank     | ""                                         | false
  plain     | "lame"                                     | false
  quoted    | "\"lame, left\""                           | false
  list      | "\"lame, left,\nfed hay, oats, a, b, c, d\"" | false
  diary     | "\"2026-01-01, lame\n2026-01-02, better\"" | false
  ditto     | "\""                                       | true
  left_open | "\"lame"                                   | true
  inches    | "cut of 2\""                               | true
}

type FewNotes = List<Note> where it.size <= 6
type Position = Int where 0 <= it <= 5

fn with_note(row: Str, note: Note, position: Position) -> Text {
  var cells: List<Text> = row.split(',').map(cell => copy cell)
  cells.insert(min(position, cells.size), note.cell)
  "{cells.join(",")}\n"
}

// How a row may be typed. It needn't be right to be owed a reading or a refusal.
data TypedRow {
  date: Spelling,
  note: Note,
  position: Position,
  lacks_last_cell: Bool,
  ending: Ending,
}

table Spelling | date: Str {
  plain        | "2026-01-01"
  midnight     | "2026-01-01 00:00:00"
  zoned        | "2026-01-01+01:00"
  mistyped     | "01/01/2026"
}

table Ending | text: Str {
  unix       | "\n"
  windows    | "\r\n"
  old_mac    | "\r"
}

type FewRows = List<TypedRow> where it.size <= 3

table Shape | cells: Str {
  full      | "A,2026-01-01,30,4,3,"
  blank     | ",,,,,"
  short     | ""
}

// Which of a row's cells gets a line break, and of what kind.
type Break = (Position, Ending)

test "a blank row is skipped, whatever its length, and even above the header" {
  expect test_problems("{header}A,2026-01-01,30,4,3\n \n") == []
  expect test_problems(",,,,\n{header}A,2026-01-01,30,4,3\n") == []
}

test "blank rows, anywhere and of any length, change nothing but the line numbers" (
  lines: List<Line>,
  blank_rows: List<(Size, BlankRow)>,
  is_header_sound: Bool,
  is_windows: Bool,
  has_byte_order_mark: Bool,
) {
  var rows: List<Text> = lines.map(line => copy line.cells)
  rows.insert(0, if is_header_sound { "{header.trim()},note" } else { "cow,date" })
  var padded = copy rows
  for (at, blanks) in blank_rows {
    padded.insert(at % (padded.size + 1), blanks.map(blank => blank.cell).join(","))
  }

  start = if has_byte_order_mark { "\u{feff}" } else { "" }
  line_break = if is_windows { "\r\n" } else { "\n" }
  expect outcomes(start + padded.join(line_break)) == outcomes(start + rows.join(line_break))
}

test "ditto marks don't hide the rows between them" {
  rows = "A,2026-01-01,10,4,3,lame\nA,2026-01-02,10,4,3,\"\nA,2026-01-03,90,4,3,\"\n"
  expect test_problems("{header.trim()},note\n{rows}")
    == ["3: a cell can't have a line break. Remove it, or the stray quote."]
}

test "a line break doesn't excuse broken CSV, or hide the breaks after it" {
  expect test_problems("{header}A,\"\n\"\nA,2026-01-01,30,4,\"\n\"\n\"").sorted() == [
    "2: a cell can't have a line break. Remove it, or the stray quote.",
    "2: a row has a different number of cells than the header",
    "4: a cell can't have a line break. Remove it, or the stray quote.",
  ]
}

test "whatever the notes say, a file is read in full or refused" (
  heading: Note,
  notes: FewNotes,
  position: Position,
) {
  var lactations = with_note("cow,calved,dried_off", heading, position)
  var tests = with_note(header.trim(), heading, position), cows = List<Text>()
  for i, note in notes {
    cows.push("{i}")
    lactations.add(with_note("{i},2026-01-01,", note, position))
    tests.add(with_note("{i},2026-01-01,30,4,3", note, position))
  }

  var problems = List<Problem>()
  calvings = read_calvings(lactations, today(), edit problems)
  results = read_tests(tests, today(), edit problems)
  expect calvings.map(each => each.cow) == cows or problems.any(each => each.source is :lactations)
  expect results.map(each => each.cow) == cows or problems.any(each => each.source is :tests)
  if not heading.has_stray_quote and not notes.any(note => note.has_stray_quote) {
    expect problems.size == 2 * ([heading] + notes).count(note => note.cell.has('\n'))
  }
}

test "quotes never hide a row without a refusal" (first: TypedRow, others: FewRows) {
  // Drawn quotes seldom pair up, so each row is also tried in the first one's column, with its
  // note.
  is_paired = each(false, true)
  rows = [first] + others
  var tests = with_note("{header.trim()},vet", :plain, first.position)
  var lactations = with_note("cow,calved,dried_off,x,y,vet", :plain, first.position)
  for row in rows {
    noted = if is_paired { first } else { row }
    for (is_test, numbers) in [(true, "30,4,3"), (false, ",,")] {
      cells = "A,{row.date.date},{numbers}{if row.lacks_last_cell { "" } else { "," }}"
      edit file = if is_test { tests } else { lactations }
      file.add(with_note(cells, noted.note, noted.position).trim_suffix("\n") + row.ending.text)
    }
  }

  var in_tests = List<Problem>(), in_lactations = List<Problem>()
  expect read_tests(tests, today(), edit in_tests).size == rows.size or not in_tests.is_empty()
  expect read_calvings(lactations, today(), edit in_lactations).size == rows.size
    or not in_lactations.is_empty()
}

test "just the rows with a line break are refused for one, each by its first line" (
  above: List<Break?>,
  in_header: Break?,
  below: List<(Shape, Break?)>,
) {
  rows: List<(Text, Break?)> = above.first_items(2).map(at => (copy Shape.blank.cells, at))
    + [("{header.trim()},note", in_header)]
    + below.map(((shape, at)) => (copy shape.cells, at))
  var text = "", expected = List<Text>()
  for (row, line_break) in rows {
    var cells: List<Text> = row.split(',').map(cell => copy cell)
    if line_break is some((position, ending)) {
      at = position % cells.size
      cells[at] = "\"{cells[at]}{ending.text}\""
      expected.push(
        "{text.count("\n") + 1}: a cell can't have a line break. Remove it, or the stray quote."
      )
    }

    text.add("{cells.join(",")}\n")
  }

  expect test_problems(text).filter(problem => problem.contains("line break")) == expected
}
