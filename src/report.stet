// Lays out a herd's totals, with one row for each lactation.
import unicode
import ./cells { Sign, is_status_of, label, total_headings }
import ./herd { Cow }
import ./lactation { Lactation }
import ./marks { Mark, max_untested_days, min_tests }

fn meaning(mark: Mark) -> Text {
  match mark {
    :unfinished => "Not dried off yet. The totals are partial, and stop at her last test."
    :no_dry_off => "She has calved again. The totals are partial, and stop at her last test."
    :untested => "There are no tests, so there are no totals."
    :barely_tested => "Too few tests or good samples: under {min_tests}, or over {max_untested_days} days without one."
    :milk_while_dry =>
      "A test found milk while she was dry. A date is wrong, or a calving is missing."
    :unlikely_test =>
      "A test has a 0 or an unlikely number. Correct it. Leave a spoiled sample blank."
    :may_have_calved => "A gap in her tests near day 305 could hide a dry period. Check her dates."
  }
}

const headings: List<Text> =
  ["Cow", "Calved", "Dried off", "Days", "Tests"] + total_headings + ["Status"]

fn table_row(name: Str, lactation: Lactation) -> List<Text> {
  spec due = if marks.of(lactation).is_empty() { Sign.plain } else { Sign.marked }
  claim result.size == 9 and result[0] == name and result[1] == cells.date(lactation.dates.calved)
  claim result[5] == cells.total(lactation.total(:milk), due)
  claim result[6] == cells.total(lactation.total(:fat), due)
  claim result[7] == cells.total(lactation.total(:protein), due)
  claim is_status_of(result[8], marks.of(lactation))

  found = marks.of(lactation)
  sign: Sign = if found.is_empty() { :plain } else { :marked }
  [
    name,
    cells.calved(lactation),
    cells.dried_off(lactation),
    cells.days(lactation),
    cells.tests(lactation),
    cells.total(lactation.total(:milk), sign),
    cells.total(lactation.total(:fat), sign),
    cells.total(lactation.total(:protein), sign),
    cells.status(lactation, found),
  ]
}

fn lined_up(rows: [List<Text>]) -> Text {
  unicode.format_table(rows, [:left, :left, :left, :right, :right, :right, :right, :right])
}

fn table_rows(cows: [Cow]) -> List<List<Text>> {
  claim result
    == [headings]
      + cows.flat_map(cow => cow.lactations.map(lactation => table_row(cow.name, lactation)))

  var rows: List<List<Text>> = [headings]
  for cow in cows {
    for lactation in cow.lactations { rows.push(table_row(cow.name, lactation)) }
  }

  rows
}

fn marks_used(cows: [Cow]) -> Set<Mark> {
  claim every mark: Mark {
    result.has(mark) == any cow in cows {
      any lactation in cow.lactations { marks.of(lactation).has(mark) }
    }
  }

  var used = Set<Mark>()
  for i, cow in cows {
    invariant every mark: Mark {
      used.has(mark) == any done in cows[..i] {
        any lactation in done.lactations { marks.of(lactation).has(mark) }
      }
    }

    spec earlier = used
    for j, lactation in cow.lactations {
      invariant every mark: Mark {
        used.has(mark)
          == (earlier.has(mark) or any done in cow.lactations[..j] { marks.of(done).has(mark) })
      }

      used.extend(marks.of(lactation))
    }
  }

  used
}

pub fn as_table(cows: [Cow]) -> Text {
  claim result.starts_with(lined_up(table_rows(cows)))

  lined_up(table_rows(cows)) + legend(marks_used(cows))
}

fn legend(used: Set<Mark>) -> Text {
  if used.is_empty() { return "" }
  var rows = List<List<Text>>()
  for mark in Mark.all {
    if used.has(mark) { rows.push([label(mark), meaning(mark)]) }
  }

  "\n* Don't judge a cow by a starred total.\n{unicode.format_table(rows, [])}"
}
