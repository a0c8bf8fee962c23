// What the end-to-end tests share. They run the real main on a simulated machine, whose clock says
// 2027-03-01 09:00 UTC.
import time { Date }
import server/scenarios { run_command }
import ../main { run_on_machine }

pub const lactations_header = "cow,calved,dried_off\n"
pub const tests_header = "cow,date,milk_kg,fat_pct,protein_pct\n"

// The machine has these two files, exactly as given, and they're named l and t.
pub fn with_files(lactations: Str, tests: Str, scene: fn()) {
  run_on_machine([("l", lactations), ("t", tests)], scene)
}

// The same, with the usual headers put above these rows.
pub fn with_rows(lactations: Str, tests: Str, scene: fn()) {
  with_files(lactations_header + lactations, tests_header + tests, scene)
}

// Runs the command, and returns the ranking's cells in one column, with spaces between them.
pub fn ranking_column(arguments: Str, column: Size) -> Text {
  stdout = run_command(arguments).stdout
  (table, _) = stdout.cut_text("\n\n")
  table.lines()[1..].map(line => copy line.words().list()[column]).join(" ")
}

fn date_of(day: Int, calved: Str) -> Date {
  day_1 = Date.parse(calved) else panic("it's a date")
  Date.from_day_number(day_1.day_number() + day - 1)
}

// Returns a row of the tests file for each of these days of a lactation.
pub fn tested(cow: Str, days: [Int], numbers: Str = "20,4,3", calved: Str = "2024-01-01") -> Text {
  days.map(day => "{cow},{date_of(day, calved)},{numbers}\n").join("")
}

// Returns a row of the tests file for each weight of milk, on days 5, 35, 65 and so on.
pub fn monthly(cow: Str, calved: Str, milk: [Str]) -> Text {
  List.filled_by(milk.size, i => tested(cow, [5 + 30 * i], "{milk[i]},4,3", calved)).join("")
}

// The rows of the two files, for a test to add to.
pub data Rows { lactations: Text = "", tests: Text = "" }

fn Rows.add_305_day_lactation(edit self, cow: Str, calved: Str, tests: Str) {
  @lactations += "{cow},{calved},{date_of(305, calved)}\n"
  @tests += tests
}

// Cows A to E, who are dried off on day 305, and so are just enough for the herd's curve.
pub fn five_cows(calved: Str, tests_of: fn(Str) -> Text) -> Rows {
  var rows = Rows {}
  for cow in ["A", "B", "C", "D", "E"] { rows.add_305_day_lactation(cow, calved, tests_of(cow)) }
  rows
}

// Cows that each give their own weight of milk at every test, and are dried off on day 305.
pub fn steady_cows(calved: Str, days: [Int], cows: [(Str, Int)]) -> Rows {
  var rows = Rows {}
  for (cow, milk) in cows {
    rows.add_305_day_lactation(cow, calved, tested(cow, days, "{milk},4,3", calved))
  }

  rows
}

// Ann's tests are on days 45, 110, 175, 240, 300 and 310. Her milk is 300 days of 20 kg, and then
// 19, 18, 17, 16 and 15. Her last test's fat weighs the same as the others'.
pub const sample_lactations = """
  Ann,2025-01-01,2025-11-30
  Ann,2026-02-01,
  Bea,2025-01-01,2025-01-30
  Cat,2025-01-01,
  Cat,2026-01-01,2026-10-01
  """
pub const sample_tests = """
  Ann,2025-02-14,20,4,3
  Ann,2025-04-20,20,4,3
  Ann,2025-06-24,20,4,3
  Ann,2025-08-28,20,4,3
  Ann,2025-10-27,20,4,3
  Ann,2025-11-06,10,8,3
  Ann,2026-02-10,40,3.5,3
  Bea,2025-01-10,10,5,4
  Bea,2025-01-20,10,5,4
  Bea,2025-01-30,10,5,4
  Cat,2025-01-10,30,4,3
  Cat,2025-01-20,30,4,3
  Cat,2025-01-30,30,4,3
  """
