// The reasons not to judge a cow by a lactation's totals.
import ./curve { CountedDay, Curve, cutoff_day }
import ./lactation { Component, Lactation, Percent, TestDay, is_in_date_order }

must not panic

part marks_spec, marks_proof

pub const min_tests = 3
pub const max_untested_days = 70  // One missed monthly test passes, and two in a row don't.
const min_hidden_dry_days = 40

pub type Mark =
  | unfinished
  | no_dry_off
  | untested
  | barely_tested
  | milk_while_dry
  | unlikely_test
  | may_have_calved

// Whether days may be missing from the totals, because she has neither been dried off nor been
// tested on day 305 or later.
fn is_partial(lactation: Lactation) -> Bool {
  claim result
    == (lactation.dates.dried_off is none
      and every test in lactation.tests { test.date < lactation.dates.calved + 304 })

  lactation.dates.dried_off is none and lactation.days_counted() != cutoff_day
}

// An interval that crosses day 305 is judged by its whole length, since its far end shapes the
// line. Later intervals don't matter.
fn has_long_gap(lactation: Lactation, tests: [TestDay]) -> Bool {
  proved require is_in_date_order(tests)
    and every test in tests { lactation.dates.calved <= test.date }

  claim result == rests_on_long_gap(lactation, tests)

  days = lactation.days_counted() else return false
  last_counted = lactation.dates.calved + days - 1
  var untested_from: Int = lactation.dates.calved
  for i, test in tests {
    // The run of untested days begins at calving, or on the day after the test before this one.
    invariant untested_from == if i == 0 { lactation.dates.calved } else { tests[i - 1].date + 1 }

    if untested_from > last_counted { return false }
    if test.date - untested_from > max_untested_days {
      prove untested_from >= lactation.dates.calved
        and not is_tested_soon_after(tests, untested_from)
      return true
    }

    untested_from = test.date + 1
  }

  last_counted + 1 - untested_from > max_untested_days
}

// A blank tests nothing of fat or protein, so each total is judged by the tests on its own line.
fn is_barely_tested(lactation: Lactation, component: Component) -> Bool {
  claim result
    == (lactation.tests_counted(component) < 3
      or rests_on_long_gap(lactation, lactation.tests_for(component)))

  lactation.tests_counted(component) < min_tests
    or has_long_gap(lactation, lactation.tests_for(component))
}

// Judges the numbers that the component's weight is made of. The milk is one of them for all three.
fn is_likely(test: TestDay, component: Component) -> Bool {
  claim result
    == (1000 <= test.milk.units <= 100_000
      and (if component is :fat and test.fat is some(fat) { 1000 <= fat.units <= 15_000 })
      and if component is :protein and test.protein is some(protein) {
        1000 <= protein.units <= 15_000
      })

  1 <= test.milk <= 100 and match component {
    :milk => true
    :fat => not is_unlikely_share(test.fat)
    :protein => not is_unlikely_share(test.protein)
  }
}

fn is_unlikely_share(share: Percent?) -> Bool {
  share is some(percent) and not (1 <= percent <= 15)
}

// A line's first test on day 305 or later is the last that shapes its total.
fn has_unlikely_weight(lactation: Lactation, component: Component) -> Bool {
  claim result == any test in lactation.tests {
    shapes_total(lactation, test, component) and not is_likely(test, component)
  }

  end = lactation.test_reaching_cutoff(component).map(last => last + 1) else lactation.tests.size
  lactation.tests[..end].any(test => test.has(component) and not is_likely(test, component))
}

fn has_unlikely_test(lactation: Lactation) -> Bool {
  claim result == any component: Component { has_unlikely_weight(lactation, component) }

  Component.all.any(component => has_unlikely_weight(lactation, component))
}

// Whether the line to day 305 could cross a dry period whose dates haven't been entered yet.
fn may_have_calved(lactation: Lactation) -> Bool {
  claim result
    == (lactation.dates.dried_off is none
      and lactation.dates.next_calving is none
      and has_gap_at_cutoff(lactation))

  if lactation.dates.dried_off is not none or lactation.dates.next_calving is not none {
    return false
  }

  tests = lactation.tests
  later = lactation.test_reaching_cutoff(:milk) else return false
  later > 0 and tests[later].date - tests[later - 1].date - 1 >= min_hidden_dry_days
}

fn Mark.applies_to(self, lactation: Lactation) -> Bool {
  match self {
    :unfinished => is_partial(lactation) and lactation.dates.next_calving is none
    :no_dry_off => is_partial(lactation) and lactation.dates.next_calving is not none
    :untested => lactation.tests.is_empty()
    :barely_tested => not lactation.tests.is_empty()
      and Component.all.any(component => is_barely_tested(lactation, component))
    :milk_while_dry => lactation.gave_milk_while_dry
    :unlikely_test => has_unlikely_test(lactation)
    :may_have_calved => may_have_calved(lactation)
  }
}

// Returns no marks for a lactation whose totals are complete.
pub fn of(lactation: Lactation) -> List<Mark> {
  claim result.has(:unfinished) == (is_partial(lactation) and lactation.dates.next_calving is none)
  claim result.has(:no_dry_off)
    == (is_partial(lactation) and lactation.dates.next_calving is not none)
  claim result.has(:untested) == lactation.tests.is_empty()
  claim result.has(:barely_tested)
    == (not lactation.tests.is_empty()
      and any component: Component { is_barely_tested(lactation, component) })
  claim result.has(:milk_while_dry) == lactation.gave_milk_while_dry
  claim result.has(:unlikely_test) == has_unlikely_test(lactation)
  claim result.has(:may_have_calved) == may_have_calved(lactation)

  // A gap that crosses day 305 counts in full, however few of its days are in the total.
  claim every component: Component {
    tests = lactation.tests_for(component)
    every i in 1..tests.size {
      earlier = tests[i - 1].date
      if earlier < lactation.dates.calved + 304 and tests[i].date - earlier > 71 {
        result.has(:barely_tested)
      }
    }
  }

  // No doubt is cast on a finished lactation with sound records.
  claim if every component: Component { is_tested_regularly(lactation, component) }
      and not lactation.gave_milk_while_dry
      and every test in lactation.tests { is_likely(test, :fat) and is_likely(test, :protein) }
      and not may_have_calved(lactation) {
    result.is_empty()
  }

  // A total with no mark has all 305 days in it, or every day up to dry-off.
  claim if result.is_empty() {
    lactation.days_counted() is some(days)
      and (days == 305 or lactation.dates.dried_off == lactation.dates.calved + days - 1)
  }

  // Each total rests on at least 3 numbers, and never on more than 70 days in a row without one.
  claim if result.is_empty() {
    every component: Component { lactation.tests_counted(component) >= 3 }
  }

  claim if result.is_empty() and lactation.days_counted() is some(days) {
    every component: Component {
      every start in lactation.dates.calved..lactation.dates.calved + days - 70 {
        any test in lactation.tests { test.has(component) and start <= test.date <= start + 70 }
      }
    }
  }

  claim if result.is_empty() { not lactation.gave_milk_while_dry }

  // The lactations file may be behind. Suppose that she has since been dried off before day 305,
  // had 40 dry days or more with no test, and calved on day 305 or later. Then the total has a
  // mark.
  claim every last_milked: Int, calved_again: Int {
    if lactation.dates.dried_off is none
        and lactation.dates.next_calving is none
        and last_milked < lactation.dates.calved + 304 <= calved_again
        and calved_again - last_milked - 1 >= 40
        and not any test in lactation.tests { last_milked < test.date < calved_again } {
      not result.is_empty()
    }
  }

  // Every day in it has a yield that a cow could give, whichever tests that came from.
  claim if result.is_empty() and lactation.days_counted() is some(days) {
    every component: Component {
      every day in 1..days + 1 { is_believable_on(lactation, component, day) }
    }
  }

  prove every component: Component {
    tests = lactation.tests_for(component)
    every i in 1..tests.size {
      start = tests[i - 1].date + 1
      is_tested_soon_after(tests, start) == (tests[i].date <= start + 70)
    }
  }

  prove every component: Component {
    every day in 1..306 {
      if lactation.is_tested_for(component) and not has_unlikely_weight(lactation, component) {
        is_believable_on(lactation, component, day)
      }
    }
  } by {
    likely_tests_are_believable(lactation, component, day)
  }

  prove every component: Component {
    if is_tested_regularly(lactation, component) { not is_barely_tested(lactation, component) }
  } by {
    regular_tests_are_enough(lactation, component)
  }

  prove every component: Component {
    every start in lactation.dates.calved..lactation.dates.calved + 305 {
      is_tested_soon_after(lactation.tests_for(component), start)
        == any test in lactation.tests { test.has(component) and start <= test.date <= start + 70 }
    }
  }

  Mark.all.filter(mark => mark.applies_to(lactation))
}
