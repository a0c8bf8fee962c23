// Reads the two CSV files, and checks what can be checked in one row alone.
import csv
import format
import time { Date, DayNumber }
import unicode
import ./lactation { Kilograms, Percent, TestDay }
import ./sheet { Sheet, line_break_refusal, next_row }

pub type Source = lactations | tests

// Something wrong with a line of one of the files.
pub data Problem { source: Source, line: Int, message: Text }

pub data Calving { line: Int, cow: Text, calved: DayNumber, dried_off: DayNumber? }
pub data TestResult { line: Int, cow: Text, test: TestDay }

type CowName = Text where not it.is_blank(), "can't be blank"

data LactationRow { cow: CowName, calved: Date, dried_off: Date? }
LactationRow is csv.Csv

data TestRow {
  cow: CowName,
  date: Date,
  milk_kg: Kilograms,
  fat_pct: SampleCell,
  protein_pct: SampleCell,
}

TestRow is csv.Csv

// A fat or protein cell, which is blank if the sample was spoiled. A plain `Percent?` would be
// blank only with ordinary spaces and tabs, and a spreadsheet may leave any kind of space.
data SampleCell { percent: Percent? }

SampleCell is csv.Csv {
  fn get_from<I: format.Reader of csv.In>(edit cell: I, depth: format.Levels) -> SampleCell? {
    if (try cell.text()).is_blank() { return SampleCell { percent: none } }

    // Here none means a bad number, which the reader then describes.
    number: Percent? = csv.Csv.get_from(edit cell, depth)
    SampleCell { percent: try number }
  }

  // The trait needs this, though the program writes no CSV.
  fn put_to(self, edit out: csv.Out, depth: format.Levels) {
    csv.Csv.put_to(@percent, edit out, depth)
  }
}

type BadRow { message: Text }

// Adds a problem for each row that it leaves out.
pub fn read_calvings(text: Str, today: Date, edit problems: List<Problem>) -> List<Calving> {
  claim (old problems).is_prefix_of(problems)
  claim every calving in result {
    calving.calved <= (calving.dried_off else calving.calved) <= today.day_number()
  }

  var calvings = List<Calving>()
  each_row<LactationRow>(text, :lactations, edit problems, (line, row) => {
    calved = past_date("calved", row.calved, today)
    dried_off = row.dried_off.map(date => past_date("dried_off", date, today))
    if dried_off is some(last) and last < calved {
      fail BadRow { message: "she's dried off before she calved" }
    }

    calvings.push(Calving { line, cow: unicode.trim(row.cow), calved, dried_off })
  })

  calvings
}

// Adds a problem for each row that it leaves out.
pub fn read_tests(text: Str, today: Date, edit problems: List<Problem>) -> List<TestResult> {
  claim (old problems).is_prefix_of(problems)
  claim every each in result { each.test.date <= today.day_number() }

  var results = List<TestResult>()
  each_row<TestRow>(text, :tests, edit problems, (line, row) => {
    date = past_date("date", row.date, today)
    test = TestDay {
      date,
      milk: row.milk_kg,
      fat: row.fat_pct.percent,
      protein: row.protein_pct.percent,
    }

    if test.fat is some(fat) and test.protein is some(protein) and fat + protein > 100 {
      fail BadRow { message: "fat and protein add up to more than 100%" }
    }

    results.push(TestResult { line, cow: unicode.trim(row.cow), test })
  })

  results
}

// A dry-off that's only planned would make an unfinished lactation look complete.
fn past_date(column: Str, date: Date, today: Date) -> DayNumber {
  claim fails == (date.day_number() > today.day_number())
  claim if succeeds { result == date.day_number() }

  if date > today { fail BadRow { message: "{column}: {date} is in the future" } }
  date.day_number()
}

// Carries on past a bad row, so that one run finds them all, but stops where the CSV is broken.
fn each_row<Row: csv.Csv + Owned>(
  text: Str,
  source: Source,
  edit problems: List<Problem>,
  handle: fn(Int, Row) fails BadRow,
) {
  sheet = Sheet(text)
  for line in sheet.refused_lines {
    problems.push(Problem { source, line, message: line_break_refusal })
  }

  {
    var reader = sheet.reader()
    missing = csv.column_names<Row>().filter(name => not reader.names.has(name))
    if not missing.is_empty() {
      message = "the header lacks {missing.join(", ")}"
      problems.push(Problem { source, line: reader.line, message })
      return
    }

    while next_row(edit reader) {
      handle(reader.line, decode<Row>(reader)) catch e {
        problems.push(Problem { source, line: reader.line, message: e.message })
      }
    }
  } catch e {
    problems.push(Problem { source, line: e.line, message: "{e.kind.message()}" })
  }
}

fn decode<Row: csv.Csv + Owned>(reader: csv.Reader) -> Row {
  reader.decode<Row>(csv.RecordOptions { trim_cells: true }) catch e {
    fail BadRow { message: "{e.column}: {e.message}" }
  }
}
