// The terms that herd's claims are written in. None of this runs.
part of herd

// Whether they're in date order, and each has the calving of the one after it as its next.
spec fn are_consecutive(lactations: [Lactation]) -> Bool {
  every j, lactation in lactations {
    lactation.dates.next_calving == lactations.get(j + 1)?.dates.calved
      and every i in 0..j { lactations[i].dates.calved <= lactation.dates.calved }
  }
}

spec fn is_in_calving_order(calvings: [Calving]) -> Bool {
  every j in 0..calvings.size {
    every i in 0..j { calvings[i].calved <= calvings[j].calved }
  }
}

spec fn calvings_of(calvings: [Calving], name: Text) -> [Calving] {
  calvings.filter(calving => calving.cow == name)
}

spec fn results_of(results: [TestResult], name: Text) -> [TestResult] {
  results.filter(each => each.cow == name)
}

// Whether no listed cow has records that contradict each other.
pub spec fn records_agree(calvings: [Calving], results: [TestResult]) -> Bool {
  every calving in calvings {
    calvings_agree(calvings_of(calvings, calving.cow))
      and results_agree(results_of(results, calving.cow))
  }
}

// Whether one cow's calvings are on different dates, and none is before an earlier one's dry-off.
spec fn calvings_agree(calvings: [Calving]) -> Bool {
  calvings.all_distinct(calving => calving.calved) and every earlier in calvings {
    every later in calvings {
      if earlier.calved < later.calved and earlier.dried_off is some(last) { last < later.calved }
    }
  }
}

spec fn results_agree(results: [TestResult]) -> Bool {
  results.all_distinct(each => each.test.date)
}

// Whether each cow of the lactations file is there once, with a lactation for each of her calvings.
spec fn has_all_calvings(cows: [Cow], calvings: [Calving]) -> Bool {
  cows.all_distinct(cow => cow.name)
    and every calving in calvings {
      any cow in cows { cow.name == calving.cow }
    }
    and every cow in cows { cow.has_calvings(calvings_of(calvings, cow.name)) }
}

// Whether each cow's lactations are drawn from all of her own tests, and nobody else's.
spec fn has_all_results(cows: [Cow], results: [TestResult]) -> Bool {
  every cow in cows { cow.has_results(results_of(results, cow.name)) }
}

// Whether she has one lactation for each calving, with its dates, and no others.
spec fn Cow.has_calvings(self, calvings: [Calving]) -> Bool {
  is_permutation(
    @lactations.map(each => (each.dates.calved, each.dates.dried_off)),
    calvings.map(each => (each.calved, each.dried_off)),
  )
}

spec fn Cow.has_results(self, results: [TestResult]) -> Bool {
  every i, lactation in @lactations {
    is_drawn_from(lactation, results)
      and lactation.gave_milk_while_dry == any each in results {
        each.test.milk > 0 and casts_doubt_on(@lactations, i, each.test.date)
      }
  }
}

// Whether milk on this date is against the dates of her lactation `i`. It's in that one's dry
// period, or else it's left out, and her next calving is that one's and 1 to 40 days later.
spec fn casts_doubt_on(lactations: [Lactation], i: Int, date: DayNumber) -> Bool {
  0 <= i < lactations.size
    and (lactations[i].dates.is_dry_on(date)
      or (1 <= lactations[i].dates.calved - date <= 40 and every j in 0..i {
        lactations[j].dates.calved <= date and not lactations[j].dates.is_milked_on(date)
      }))
}

// Whether it has just the tests from its milking days.
spec fn is_drawn_from(lactation: Lactation, results: [TestResult]) -> Bool {
  every test in lactation.tests {
    any each in results { each.test == test }
  }
    and every each in results {
      lactation.tests.has(each.test) == lactation.dates.is_milked_on(each.test.date)
    }
}

spec fn Cow.uses_of(self, test: TestDay) -> Int { @lactations.count(each => each.tests.has(test)) }

spec fn is_used(each: TestResult, cows: [Cow]) -> Bool {
  any cow in cows { cow.name == each.cow and cow.uses_of(each.test) == 1 }
}

spec fn is_unused(each: TestResult, cows: [Cow]) -> Bool {
  every cow in cows { cow.name != each.cow or cow.uses_of(each.test) == 0 }
}

spec fn is_about(problem: Problem, each: TestResult) -> Bool {
  problem.source is :tests and problem.line == each.line
}

spec fn is_reported(each: TestResult, left_out: [Problem]) -> Bool {
  any problem in left_out { is_about(problem, each) }
}

proof fn no_test_is_used_twice(cow: Cow, test: TestDay) {
  about cow.uses_of(test)
  claim cow.uses_of(test) <= 1

  if cow.lactations.find_where(each => each.tests.has(test)) is some(at) {
    count_differs_at(cow.lactations, at, each => each.tests.has(test), _ => false)
  }
}
