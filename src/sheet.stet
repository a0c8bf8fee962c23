// The text of a CSV file, and the two rules that hold whatever its columns are.
//
// A row with a line break in a cell is refused. Two stray quotes, such as ditto marks, make one
// valid cell of all the rows between them, and nothing tells that from a note of several lines.
//
// Any other row is skipped if all of its cells are blank.
import csv
import unicode

pub const line_break_refusal = "a cell can't have a line break. Remove it, or the stray quote."

pub type Sheet {
  text: Text,
  pub readonly refused_lines: List<Int>,  // the first line of each row that has a line break
}

pub fn Sheet.new(written: Str) -> Sheet {
  text = with_blank_rows_emptied(written)
  refused_lines = rows_with_line_breaks(text)
  Sheet { text, refused_lines }
}

// Reads the header. A column's name may be in any case, with spaces around it.
pub fn Sheet.reader(self) -> csv.Reader {
  var reader = csv.named_reader(@text, ',')
  reader.rename_columns(name => unicode.trim(name).lower_ascii())
  reader
}

// Moves a sheet's reader to the next row that's neither blank nor refused. Returns false at the
// end.
pub fn next_row(edit reader: csv.Reader) -> Bool {
  while reader.next() {
    if not is_refused(reader.row) { return true }
  }

  false
}

fn is_refused(row: [Text]) -> Bool { row.any(cell => has_line_break(cell)) }

fn has_line_break(cell: Str) -> Bool { cell.has('\n') or cell.has('\r') }

// This reads without a header, so that it sees every row, whatever its length. It stops quietly
// where the CSV is broken, since the sheet's own reader fails there too.
fn rows_with_line_breaks(text: Str) -> List<Int> {
  var lines = List<Int>()
  if not text.has('"') { return lines }

  var reader = csv.reader(text, ',')
  while (reader.next() catch _ { false }) {
    if is_refused(reader.row) { lines.push(reader.line) }
  }

  lines
}

// The reader skips only empty lines. It would take any other blank row for the header, or refuse it
// for its length. The line numbers stay the same.
fn with_blank_rows_emptied(text: Str) -> Text {
  var emptied = ""
  emptied.reserve(text.size + 1)
  for line in text.split('\n') {
    if not line.split(',').all(is_blank_cell) { emptied.add(line) }
    emptied.push('\n')
  }

  _ = emptied.pop()  // No LF followed the last piece.
  emptied
}

fn is_blank_cell(written: Str) -> Bool {
  cell = between_quotes(written) else return written.is_blank()
  cell.is_blank() and not has_line_break(cell)
}

// Returns what's inside a pair of quotes that has only spaces around it.
fn between_quotes(written: Str) -> Str? {
  (before, some(rest)) = written.cut('"') else return none
  (inside, some(after)) = rest.cut('"') else return none
  if before.is_blank() and after.is_blank() { inside } else { none }
}
