// The reasons not to judge a cow by a lactation's totals.
import ./curve { cutoff_day }
import ./lactation { Lactation }

pub const min_tests = 3
pub const max_untested_days = 70  // One missed monthly test passes, and two in a row don't.

pub type Mark = unfinished | no_dry_off | untested | barely_tested | milk_while_dry

// Whether days may be missing from the totals, because she has neither been dried off nor been
// tested on day 305 or later.
fn is_partial(lactation: Lactation) -> Bool {
  claim result
    == (lactation.dates.dried_off is none
      and every test in lactation.tests { test.date < lactation.dates.calved + 304 })

  lactation.dates.dried_off is none and lactation.days_counted() != cutoff_day
}

// An interval that crosses day 305 is judged by its whole length, since its far end shapes the
// line. Later intervals don't matter.
fn has_long_gap(lactation: Lactation) -> Bool {
  claim if not result and lactation.days_counted() is some(days) {
    every start in lactation.dates.calved..lactation.dates.calved + days - 70 {
      is_tested_soon_after(lactation, start)
    }
  }

  days = lactation.days_counted() else return false
  last_counted = lactation.dates.calved + days - 1
  var untested_from: Int = lactation.dates.calved
  for test in lactation.tests {
    if untested_from > last_counted { return false }
    if test.date - untested_from > max_untested_days { return true }
    untested_from = test.date + 1
  }

  last_counted + 1 - untested_from > max_untested_days
}

fn Mark.applies_to(self, lactation: Lactation) -> Bool {
  match self {
    :unfinished => is_partial(lactation) and lactation.dates.next_calving is none
    :no_dry_off => is_partial(lactation) and lactation.dates.next_calving is not none
    :untested => lactation.tests.is_empty()
    :barely_tested => not lactation.tests.is_empty()
      and (lactation.tests_counted() < min_tests or has_long_gap(lactation))
    :milk_while_dry => lactation.gave_milk_while_dry
  }
}

// Whether there's a test in the 71 days that begin with `start`.
spec fn is_tested_soon_after(lactation: Lactation, start: Int) -> Bool {
  any test in lactation.tests { start <= test.date <= start + 70 }
}

// Returns no marks for a lactation whose totals are complete.
pub fn of(lactation: Lactation) -> List<Mark> {
  claim (result.has(:unfinished) or result.has(:no_dry_off)) == is_partial(lactation)

  // A total with no mark has all 305 days in it, or every day up to dry-off.
  claim if result.is_empty() {
    lactation.days_counted() is some(days)
      and (days == 305 or lactation.dates.dried_off == lactation.dates.calved + days - 1)
  }

  // It rests on at least 3 tests, and never on more than 70 days in a row without one.
  claim if result.is_empty() { lactation.tests_counted() >= 3 }
  claim if result.is_empty() and lactation.days_counted() is some(days) {
    every start in lactation.dates.calved..lactation.dates.calved + days - 70 {
      is_tested_soon_after(lactation, start)
    }
  }

  claim if result.is_empty() { not lactation.gave_milk_while_dry }

  Mark.all.filter(mark => mark.applies_to(lactation))
}
