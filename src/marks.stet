// The reasons not to judge a cow by a lactation's totals.
import ./curve { CountedDay, Curve, cutoff_day }
import ./lactation { Component, Lactation, Percent, TestDay, is_in_date_order }

must not panic

part marks_spec, marks_guarantees, marks_proof

pub const min_tests = 3
pub const max_untested_days = 70  // One missed monthly test passes, and two in a row don't.
const min_hidden_dry_days = 40

pub type Mark =
  | unfinished
  | no_dry_off
  | untested
  | barely_tested
  | milk_while_dry
  | unlikely_test
  | may_have_calved

// Whether days may be missing from the totals, because she has neither been dried off nor been
// tested on day 305 or later.
fn is_partial(lactation: Lactation) -> Bool {
  claim result
    == (lactation.dates.dried_off is none
      and every test in lactation.tests { test.date < lactation.dates.calved + 304 })

  lactation.dates.dried_off is none and lactation.days_counted() != cutoff_day
}

// An interval that crosses day 305 is judged by its whole length, since its far end shapes the
// line. Later intervals don't matter.
fn has_long_gap(lactation: Lactation, tests: [TestDay]) -> Bool {
  proved require is_in_date_order(tests)
    and every test in tests { lactation.dates.calved <= test.date }

  claim result == rests_on_long_gap(lactation, tests)

  days = lactation.days_counted() else return false
  last_counted = lactation.dates.calved + days - 1
  var untested_from: Int = lactation.dates.calved
  for i, test in tests {
    // The run of untested days begins at calving, or on the day after the test before this one.
    invariant untested_from == if i == 0 { lactation.dates.calved } else { tests[i - 1].date + 1 }

    if untested_from > last_counted { return false }
    if test.date - untested_from > max_untested_days {
      prove untested_from >= lactation.dates.calved
        and not is_tested_soon_after(tests, untested_from)
      return true
    }

    untested_from = test.date + 1
  }

  last_counted + 1 - untested_from > max_untested_days
}

// A blank tests nothing of fat or protein, so each total is judged by the tests on its own line.
fn is_barely_tested(lactation: Lactation, component: Component) -> Bool {
  claim result
    == (lactation.tests_counted(component) < 3
      or rests_on_long_gap(lactation, lactation.tests_for(component)))

  lactation.tests_counted(component) < min_tests
    or has_long_gap(lactation, lactation.tests_for(component))
}

// Judges the numbers that the component's weight is made of. The milk is one of them for all three.
fn is_likely(test: TestDay, component: Component) -> Bool {
  claim result
    == (1000 <= test.milk.units <= 100_000
      and (if component is :fat and test.fat is some(fat) { 1000 <= fat.units <= 15_000 })
      and if component is :protein and test.protein is some(protein) {
        1000 <= protein.units <= 15_000
      })

  1 <= test.milk <= 100 and match component {
    :milk => true
    :fat => not is_unlikely_share(test.fat)
    :protein => not is_unlikely_share(test.protein)
  }
}

fn is_unlikely_share(share: Percent?) -> Bool {
  share is some(percent) and not (1 <= percent <= 15)
}

// A line's first test on day 305 or later is the last that shapes its total.
fn has_unlikely_weight(lactation: Lactation, component: Component) -> Bool {
  claim result == any test in lactation.tests {
    shapes_total(lactation, test, component) and not is_likely(test, component)
  }

  end = lactation.test_reaching_cutoff(component).map(last => last + 1) else lactation.tests.size
  lactation.tests[..end].any(test => test.has(component) and not is_likely(test, component))
}

fn has_unlikely_test(lactation: Lactation) -> Bool {
  claim result == any component: Component { has_unlikely_weight(lactation, component) }

  Component.all.any(component => has_unlikely_weight(lactation, component))
}

// Whether the line to day 305 could cross a dry period whose dates haven't been entered yet.
fn may_have_calved(lactation: Lactation) -> Bool {
  claim result
    == (lactation.dates.dried_off is none
      and lactation.dates.next_calving is none
      and has_gap_at_cutoff(lactation))

  if lactation.dates.dried_off is not none or lactation.dates.next_calving is not none {
    return false
  }

  tests = lactation.tests
  later = lactation.test_reaching_cutoff(:milk) else return false
  later > 0 and tests[later].date - tests[later - 1].date - 1 >= min_hidden_dry_days
}

fn Mark.applies_to(self, lactation: Lactation) -> Bool {
  match self {
    :unfinished => is_partial(lactation) and lactation.dates.next_calving is none
    :no_dry_off => is_partial(lactation) and lactation.dates.next_calving is not none
    :untested => lactation.tests.is_empty()
    :barely_tested => not lactation.tests.is_empty()
      and Component.all.any(component => is_barely_tested(lactation, component))
    :milk_while_dry => lactation.gave_milk_while_dry
    :unlikely_test => has_unlikely_test(lactation)
    :may_have_calved => may_have_calved(lactation)
  }
}

// Returns no marks for a lactation whose totals are complete. These claims say when each mark is
// given, and marks_guarantees.stet has what follows from them.
pub fn of(lactation: Lactation) -> List<Mark> {
  claim result.has(:unfinished) == (is_partial(lactation) and lactation.dates.next_calving is none)
  claim result.has(:no_dry_off)
    == (is_partial(lactation) and lactation.dates.next_calving is not none)
  claim result.has(:untested) == lactation.tests.is_empty()
  claim result.has(:barely_tested)
    == (not lactation.tests.is_empty()
      and any component: Component { is_barely_tested(lactation, component) })
  claim result.has(:milk_while_dry) == lactation.gave_milk_while_dry
  claim result.has(:unlikely_test) == has_unlikely_test(lactation)
  claim result.has(:may_have_calved) == may_have_calved(lactation)

  Mark.all.filter(mark => mark.applies_to(lactation))
}
