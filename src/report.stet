// Lays out a herd's totals, with one row for each lactation.
import time { Date, DayNumber }
import unicode
import ./curve { cutoff_day }
import ./herd { Cow }
import ./lactation { Component, Lactation }
import ./marks { Mark, max_untested_days, min_tests }
import ./rounding { kilograms }

table label(mark: Mark) -> Str {
  :unfinished      => "UNFINISHED"
  :no_dry_off      => "NO DRY-OFF DATE"
  :untested        => "UNTESTED"
  :barely_tested   => "BARELY TESTED"
  :milk_while_dry  => "MILK WHILE DRY"
  :unlikely_test   => "UNLIKELY TEST"
  :may_have_calved => "MAY HAVE CALVED"
}

fn meaning(mark: Mark) -> Text {
  match mark {
    :unfinished => "Not dried off yet. The totals are partial, and stop at her last test."
    :no_dry_off => "She has calved again. The totals are partial, and stop at her last test."
    :untested => "There are no tests, so there are no totals."
    :barely_tested => "Too few tests or good samples: "
      + "under {min_tests}, or over {max_untested_days} days without one."
    :milk_while_dry =>
      "A test found milk while she was dry. " + "A date is wrong, or a calving is missing."
    :unlikely_test =>
      "A test has a 0 or an unlikely number. " + "Correct it. Leave a spoiled sample blank."
    :may_have_calved => "A gap in her tests near day 305 could hide a dry period. Check her dates."
  }
}

// Whether the text names every mark, and says "complete" just when there's none.
spec fn is_status_of(text: Text, found: [Mark]) -> Bool {
  text.starts_with("complete") == found.is_empty()
    and (found.is_empty() or text == found.map(label).join(", "))
}

pub fn status(lactation: Lactation, found: [Mark]) -> Text {
  claim is_status_of(result, found)

  if not found.is_empty() { return found.map(label).join(", ") }
  if lactation.days_counted() != cutoff_day { return "complete (dried off early)" }
  is_milking = lactation.dates.dried_off is none and lactation.dates.next_calving is none
  if is_milking { "complete (not dried off yet)" } else { "complete" }
}

pub fn date_text(date: DayNumber) -> Text { "{Date.from_day_number(date)}" }

pub fn days_cell(lactation: Lactation) -> Text {
  lactation.days_counted().map(days => "{days}") else "-"
}

// The star keeps a marked total from passing for a full one when the eye runs down its column.
fn total_cell(total: Int?, is_marked: Bool) -> Text {
  claim result.ends_with("*") == (is_marked and total is not none)
  claim result[..result.size - 1]
    == if total is some(nanograms) { "{kilograms(nanograms)}" } else { "-" }

  nanograms = total else return "- "
  star = if is_marked { "*" } else { " " }
  "{kilograms(nanograms)}{star}"
}

fn table_row(name: Str, lactation: Lactation) -> List<Text> {
  claim result.size == 9 and result[0] == name and result[1] == date_text(lactation.dates.calved)
  claim result[5] == total_cell(lactation.total(:milk), not marks.of(lactation).is_empty())
  claim result[6] == total_cell(lactation.total(:fat), not marks.of(lactation).is_empty())
  claim result[7] == total_cell(lactation.total(:protein), not marks.of(lactation).is_empty())
  claim is_status_of(result[8], marks.of(lactation))

  found = marks.of(lactation)
  is_marked = not found.is_empty()
  [
    name,
    date_text(lactation.dates.calved),
    lactation.dates.dried_off.map(date_text) else "-",
    days_cell(lactation),
    "{lactation.tests_counted()}",
    total_cell(lactation.total(:milk), is_marked),
    total_cell(lactation.total(:fat), is_marked),
    total_cell(lactation.total(:protein), is_marked),
    status(lactation, found),
  ]
}

const headings: List<Text> = [
  "Cow", "Calved", "Dried off", "Days", "Tests", "Milk kg ", "Fat kg ", "Protein kg ", "Status",
]

fn lined_up(rows: [List<Text>]) -> Text {
  unicode.format_table(rows, [:left, :left, :left, :right, :right, :right, :right, :right])
}

fn table_rows(cows: [Cow]) -> List<List<Text>> {
  claim result
    == [headings]
      + cows.flat_map(cow => cow.lactations.map(lactation => table_row(cow.name, lactation)))

  var rows: List<List<Text>> = [headings]
  for cow in cows {
    for lactation in cow.lactations { rows.push(table_row(cow.name, lactation)) }
  }

  rows
}

fn marks_used(cows: [Cow]) -> Set<Mark> {
  claim every mark: Mark {
    result.has(mark) == any cow in cows {
      any lactation in cow.lactations { marks.of(lactation).has(mark) }
    }
  }

  var used = Set<Mark>()
  for i, cow in cows {
    invariant every mark: Mark {
      used.has(mark) == any done in cows[..i] {
        any lactation in done.lactations { marks.of(lactation).has(mark) }
      }
    }

    spec earlier = used
    for j, lactation in cow.lactations {
      invariant every mark: Mark {
        used.has(mark)
          == (earlier.has(mark) or any done in cow.lactations[..j] { marks.of(done).has(mark) })
      }

      used.extend(marks.of(lactation))
    }
  }

  used
}

pub fn as_table(cows: [Cow]) -> Text {
  claim result.starts_with(lined_up(table_rows(cows)))

  lined_up(table_rows(cows)) + legend(marks_used(cows))
}

fn legend(used: Set<Mark>) -> Text {
  if used.is_empty() { return "" }
  var rows = List<List<Text>>()
  for mark in Mark.all {
    if used.has(mark) { rows.push([label(mark), meaning(mark)]) }
  }

  "\n* Don't judge a cow by a starred total.\n{unicode.format_table(rows, [])}"
}
