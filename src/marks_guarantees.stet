// What a herd manager can rely on, given the exact rules on `of`. Each is proved for every
// lactation, whether or not anything cites it. None of this runs.
part of marks

// A total with no mark has all 305 days in it, or every day up to dry-off.
pub proof fn unmarked_total_has_every_day(lactation: Lactation) {
  require of(lactation).is_empty()
  claim lactation.days_counted() is some(days)
    and (days == 305 or lactation.dates.dried_off == lactation.dates.calved + days - 1)
}

// It rests on at least 3 numbers, and never on more than 70 days in a row without one.
pub proof fn unmarked_total_is_well_tested(lactation: Lactation, component: Component) {
  require of(lactation).is_empty()
  claim lactation.tests_counted(component) >= 3
  claim if lactation.days_counted() is some(days) {
    every start in lactation.dates.calved..lactation.dates.calved + days - 70 {
      any test in lactation.tests { test.has(component) and start <= test.date <= start + 70 }
    }
  }

  prove every start in lactation.dates.calved..lactation.dates.calved + 305 {
    is_tested_soon_after(lactation.tests_for(component), start)
      == any test in lactation.tests { test.has(component) and start <= test.date <= start + 70 }
  }
}

// Every day in it has a yield that a cow could give, whichever tests that came from.
pub proof fn unmarked_total_is_believable(lactation: Lactation, component: Component) {
  require of(lactation).is_empty()
  claim if lactation.days_counted() is some(days) {
    every day in 1..days + 1 { is_believable_on(lactation, component, day) }
  }

  prove every day in 1..306 { is_believable_on(lactation, component, day) } by {
    likely_tests_are_believable(lactation, component, day)
  }
}

// A gap that crosses day 305 counts in full, however few of its days are in the total.
pub proof fn long_gap_is_marked(lactation: Lactation, component: Component) {
  spec tests = lactation.tests_for(component)
  claim every i in 1..tests.size {
    earlier = tests[i - 1].date
    if earlier < lactation.dates.calved + 304 and tests[i].date - earlier > 71 {
      of(lactation).has(:barely_tested)
    }
  }

  prove every i in 1..tests.size {
    start = tests[i - 1].date + 1
    is_tested_soon_after(tests, start) == (tests[i].date <= start + 70)
  }
}

// The lactations file may be behind. Suppose that she has since been dried off before day 305, had
// 40 dry days or more with no test, and calved on day 305 or later. Then the total has a mark.
pub proof fn hidden_dry_period_is_marked(lactation: Lactation) {
  require lactation.dates.dried_off is none and lactation.dates.next_calving is none
  claim every last_milked: Int, calved_again: Int {
    if last_milked < lactation.dates.calved + 304 <= calved_again
        and calved_again - last_milked - 1 >= 40
        and not any test in lactation.tests { last_milked < test.date < calved_again } {
      not of(lactation).is_empty()
    }
  }
}

// No doubt is cast on a finished lactation with sound records.
pub proof fn sound_records_get_no_mark(lactation: Lactation) {
  require every component: Component { is_tested_regularly(lactation, component) }
  require every test in lactation.tests { is_likely(test, :fat) and is_likely(test, :protein) }
  require not lactation.gave_milk_while_dry and not may_have_calved(lactation)
  claim of(lactation).is_empty()

  prove every component: Component { not is_barely_tested(lactation, component) } by {
    regular_tests_are_enough(lactation, component)
  }
}
