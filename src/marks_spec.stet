// The terms that the claims about marks are written in. None of this runs.
part of marks

// Whether there's a test in the 71 days that begin with `start`.
spec fn is_tested_soon_after(tests: [TestDay], start: Int) -> Bool {
  any test in tests { start <= test.date <= start + 70 }
}

// Whether 71 days in a row have no test, and either all of them are counted, or the first is and a
// later test draws a line across them.
spec fn rests_on_long_gap(lactation: Lactation, tests: [TestDay]) -> Bool {
  days = lactation.days_counted() else return false
  end = lactation.dates.calved + days
  any start in lactation.dates.calved..end {
    not is_tested_soon_after(tests, start)
      and (start + 70 < end or any test in tests { test.date > start })
  }
}

// Whether the test has a number for the component, and is on day 305 or before, or is the first
// such test after with none on day 305 itself.
spec fn shapes_total(lactation: Lactation, test: TestDay, component: Component) -> Bool {
  day_305 = lactation.dates.calved + 304
  test.has(component)
    and (test.date <= day_305 or not any other in lactation.tests {
      other.has(component) and day_305 <= other.date < test.date
    })
}

// Whether she has tests both before day 305 and from that day on, with 40 days or more between
// the two groups.
spec fn has_gap_at_cutoff(lactation: Lactation) -> Bool {
  day_305 = lactation.dates.calved + 304
  any test in lactation.tests { test.date < day_305 }
    and any test in lactation.tests { test.date >= day_305 }
    and every earlier in lactation.tests {
      every later in lactation.tests {
        if earlier.date < day_305 <= later.date { later.date - earlier.date > 40 }
      }
    }
}

// Whether she had 3 tests of the component by day 305, and one at least every 71 days from calving
// until dry-off or, if that has no date, until day 305 or later.
spec fn is_tested_regularly(lactation: Lactation, component: Component) -> Bool {
  tests = lactation.tests_for(component)
  last = tests.last() else return false
  lactation.tests_counted(component) >= 3
    and tests[0].date <= lactation.dates.calved + 70
    and every i in 1..tests.size { tests[i].date <= tests[i - 1].date + 71 }
    and if lactation.dates.dried_off is some(dried_off) {
      dried_off <= last.date + 70
    } else {
      last.date >= lactation.dates.calved + 304
    }
}

// Whether the day adds 1 to 100 kg of milk to the totals, and 1% of the least to 15% of the most in
// fat or protein. If the line has no blank to pass over, that's 1% to 15% of the day's own milk.
// Rounding may add a nanogram.
spec fn is_believable_on(lactation: Lactation, component: Component, day: CountedDay) -> Bool {
  if not lactation.is_tested_for(component) { return false }
  weight = lactation.curve(component).yield_on(day)
  if component is :milk { return 1_000_000_000_000 <= weight <= 100_000_000_000_000 }
  milk = lactation.curve(:milk).yield_on(day)
  10_000_000_000 <= weight <= 15_000_000_000_000
    and if every test in lactation.tests { test.has(component) } {
      milk <= weight * 100 < milk * 15 + 100
    }
}
