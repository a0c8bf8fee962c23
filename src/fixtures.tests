// Test days and lactations for the tests of single modules. Every cow here calves on date 1, so a
// date is also a day of her lactation.
import time { DayNumber }
import ./lactation { Dates, Kilograms, Lactation, Percent, TestDay }

pub const kilogram = 1_000_000_000_000  // in nanograms

pub fn test_day(
  date: DayNumber,
  milk: Kilograms = 20,
  fat: Percent? = 4,
  protein: Percent? = 3,
) -> TestDay {
  TestDay { date, milk, fat, protein }
}

// Returns a test with the same numbers on each of these dates.
pub fn test_days(dates: [DayNumber], milk: Kilograms = 20, fat: Percent? = 4) -> List<TestDay> {
  dates.map(date => test_day(date, milk, fat))
}

pub fn spoiled(date: DayNumber, milk: Kilograms = 20) -> TestDay {
  test_day(date, milk, none, none)
}

// The tests may be in any order.
pub fn lactation_with(
  tests: [TestDay],
  dried_off: DayNumber? = none,
  next_calving: DayNumber? = none,
) -> Lactation {
  dates = Dates { calved: 1, dried_off, next_calving }
  Lactation(dates, :first_calving, tests.sorted_by(test => test.date))
}
