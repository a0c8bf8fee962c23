// The cells that the report's and the ranking's tables are made of.
import time { Date, DayNumber }
import ./curve { cutoff_day }
import ./lactation { Lactation }
import ./marks { Mark }
import ./rounding { kilograms }

pub fn date(day: DayNumber) -> Text { "{Date.from_day_number(day)}" }

pub fn calved(lactation: Lactation) -> Text { date(lactation.dates.calved) }

pub fn dried_off(lactation: Lactation) -> Text { lactation.dates.dried_off.map(date) else "-" }

pub fn days(lactation: Lactation) -> Text {
  lactation.days_counted().map(count => "{count}") else "-"
}

pub fn tests(lactation: Lactation) -> Text { "{lactation.tests_counted()}" }

// A sign after a total keeps it from passing for a complete one when the eye runs down its column.
// The columns are aligned on the right, so a cell with no sign gets a space to keep the digits in
// line.
pub table Sign | text: Str {
  plain        | " "
  marked       | "*"
  projected    | "~"
}

// These get that space too, so that they end above the last digit.
pub const total_headings: List<Text> =
  ["Milk", "Fat", "Protein"].map(name => "{name} kg{Sign.plain.text}")

pub fn total(nanograms: Int?, sign: Sign) -> Text {
  claim result.ends_with("*") == (sign is :marked and nanograms is not none)
  claim result.ends_with("~") == (sign is :projected and nanograms is not none)
  claim if nanograms is some(weight) {
    result[..result.size - 1] == "{kilograms(weight)}"
  } else {
    result == "- "
  }

  weight = nanograms else return "-{Sign.plain.text}"
  "{kilograms(weight)}{sign.text}"
}

pub table label(mark: Mark) -> Str {
  :unfinished      => "UNFINISHED"
  :no_dry_off      => "NO DRY-OFF DATE"
  :untested        => "UNTESTED"
  :barely_tested   => "BARELY TESTED"
  :milk_while_dry  => "MILK WHILE DRY"
  :unlikely_test   => "UNLIKELY TEST"
  :may_have_calved => "MAY HAVE CALVED"
}

// Whether the text names every mark, and says "complete" just when there's none.
pub spec fn is_status_of(text: Text, found: [Mark]) -> Bool {
  text.starts_with("complete") == found.is_empty()
    and (found.is_empty() or text == found.map(label).join(", "))
}

pub fn status(lactation: Lactation, found: [Mark]) -> Text {
  claim is_status_of(result, found)

  if not found.is_empty() { return found.map(label).join(", ") }
  if lactation.days_counted() != cutoff_day { return "complete (dried off early)" }
  is_milking = lactation.dates.dried_off is none and lactation.dates.next_calving is none
  if is_milking { "complete (not dried off yet)" } else { "complete" }
}
