// Lays out a herd's totals, with one row for each lactation.
import time { Date, DayNumber }
import unicode
import ./curve { cutoff_day }
import ./herd { Cow }
import ./lactation { Component, Lactation }
import ./marks { Mark, max_untested_days, min_tests }

table label(mark: Mark) -> Str {
  :unfinished     => "UNFINISHED"
  :no_dry_off     => "NO DRY-OFF DATE"
  :untested       => "UNTESTED"
  :barely_tested  => "BARELY TESTED"
  :milk_while_dry => "MILK WHILE DRY"
}

fn meaning(mark: Mark) -> Text {
  match mark {
    :unfinished => "Not dried off yet. The totals are partial, and stop at her last test."
    :no_dry_off => "She has calved again. The totals are partial, and stop at her last test."
    :untested => "There are no tests, so there are no totals."
    :barely_tested => "Fewer than {min_tests} tests, or over {max_untested_days} days without one. "
      + "The totals are rough."
    :milk_while_dry => "A test found milk after dry-off. A date is wrong, or a calving is missing."
  }
}

fn status(lactation: Lactation, found: [Mark]) -> Text {
  if not found.is_empty() { return found.map(label).join(", ") }
  if lactation.days_counted() != cutoff_day { return "complete (dried off early)" }
  is_milking = lactation.dates.dried_off is none and lactation.dates.next_calving is none
  if is_milking { "complete (not dried off yet)" } else { "complete" }
}

type Total = Decimal(1)

const nanograms_per_tenth = 100_000_000_000

// Rounds to the nearest tenth of a kilogram, and a half up.
fn kilograms(nanograms: Int) -> Total {
  claim -50_000_000_000 < result.units * 100_000_000_000 - nanograms <= 50_000_000_000

  Total.units((nanograms + nanograms_per_tenth / 2).floor_div(nanograms_per_tenth))
}

fn date_text(date: DayNumber) -> Text { "{Date.from_day_number(date)}" }

// The star keeps a marked total from passing for a full one when the eye runs down its column.
fn table_row(name: Str, lactation: Lactation, found: [Mark]) -> List<Text> {
  var row: List<Text> = [
    name,
    date_text(lactation.dates.calved),
    lactation.dates.dried_off.map(date_text) else "-",
    lactation.days_counted().map(days => "{days}") else "-",
    "{lactation.tests_counted()}",
  ]

  star = if found.is_empty() { " " } else { "*" }
  for component in Component.all {
    row.push(lactation.total(component).map(total => "{kilograms(total)}{star}") else "- ")
  }

  row.push(status(lactation, found))
  row
}

pub fn as_table(cows: [Cow]) -> Text {
  var rows: List<List<Text>> = [
    ["Cow", "Calved", "Dried off", "Days", "Tests", "Milk kg ", "Fat kg ", "Protein kg ", "Status"],
  ]
  var used = Set<Mark>()
  for cow in cows {
    for lactation in cow.lactations {
      found = marks.of(lactation)
      used.extend(found)
      rows.push(table_row(cow.name, lactation, found))
    }
  }

  unicode.format_table(rows, [:left, :left, :left, :right, :right, :right, :right, :right])
    + legend(used)
}

fn legend(used: Set<Mark>) -> Text {
  if used.is_empty() { return "" }
  var rows = List<List<Text>>()
  for mark in Mark.all {
    if used.has(mark) { rows.push([label(mark), meaning(mark)]) }
  }

  "\n* Don't judge a cow by a starred total.\n{unicode.format_table(rows, [])}"
}

test "a total is rounded to a tenth of a kilogram" {
  expect "{kilograms(0)}" == "0.0"
  expect "{kilograms(12_249_999_999_999)}" == "12.2"
  expect "{kilograms(12_250_000_000_000)}" == "12.3"
}
