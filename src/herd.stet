// Sorts the records into each cow's lactations, and checks them against each other.
import time { Date, DayNumber }
import ./lactation { Dates, Lactation, TestDay, is_in_date_order }
import ./records { Calving, Problem, TestResult }

must only panic explicitly

part herd_spec

pub type Cow { pub readonly name: Text, pub readonly lactations: List<Lactation> }
  claim not @lactations.is_empty() and are_consecutive(@lactations)

  // A lactation never has a test from after any later calving, even with no dry-off date.
  claim every j, later in @lactations {
    every i in 0..j {
      every test in @lactations[i].tests { test.date < later.dates.calved }
    }
  }

// The cows are in the order of the lactations file. `left_out` has the tests that fit no lactation.
pub data Herd { cows: List<Cow>, left_out: List<Problem> }

// Adds a problem for each record that contradicts another. The herd is then not to be reported on.
pub fn assemble(calvings: [Calving], results: [TestResult], edit problems: List<Problem>) -> Herd {
  claim (old problems).is_prefix_of(problems)
  claim (problems.size == old problems.size) == records_agree(calvings, results)
  claim has_all_calvings(result.cows, calvings)
  claim if problems.size == old problems.size { has_all_results(result.cows, results) }

  // Each test is used in exactly one lactation of its own cow, or else its line is reported.
  claim if problems.size == old problems.size {
    every each in results {
      is_used(each, result.cows) or is_reported(each, result.left_out)
    }
  }

  // No test that's said to be left out is in a lactation.
  claim every problem in result.left_out {
    any each in results { is_about(problem, each) and is_unused(each, result.cows) }
  }

  cows = assemble_cows(calvings, results, edit problems)
  left_out = tests_left_out(results, cows)
  Herd { cows, left_out }
}

fn assemble_cows(
  calvings: [Calving],
  results: [TestResult],
  edit problems: List<Problem>,
) -> List<Cow> {
  claim (old problems).is_prefix_of(problems)
  claim (problems.size == old problems.size) == records_agree(calvings, results)
  claim has_all_calvings(result, calvings)
  claim if problems.size == old problems.size { has_all_results(result, results) }

  calvings_by_cow = calvings.group_by(calving => copy calving.cow)
  results_by_cow = results.group_by(result => copy result.cow)
  var cows = List<Cow>()
  for name, own_calvings in calvings_by_cow {
    invariant (old problems).is_prefix_of(problems)
    invariant cows.all_distinct(cow => cow.name)
    invariant every cow in cows { not _rest.has(cow.name) }
    invariant every calving in calvings {
      _rest.has(calving.cow) or any cow in cows { cow.name == calving.cow }
    }

    invariant every cow in cows { cow.has_calvings(calvings_of(calvings, cow.name)) }
    invariant if problems.size == old problems.size { has_all_results(cows, results) }
    invariant (problems.size == old problems.size) == every calving in calvings {
      _rest.has(calving.cow)
        or (calvings_agree(calvings_of(calvings, calving.cow))
          and results_agree(results_of(results, calving.cow)))
    }

    own_results: [TestResult] = results_by_cow.get(name) else []
    prove identical(own_calvings, calvings_of(calvings, name))
    prove identical(own_results, results_of(results, name))
    prove any calving in calvings { calving.cow == name }
    cows.push(assemble_cow(name, own_calvings, own_results, edit problems))
  }

  cows
}

fn assemble_cow(
  name: Str,
  calvings: [Calving],
  results: [TestResult],
  edit problems: List<Problem>,
) -> Cow {
  proved require not calvings.is_empty()
  claim result.name == name and result.has_calvings(calvings)
  claim if results_agree(results) { result.has_results(results) }
  claim (old problems).is_prefix_of(problems)
  claim (problems.size == old problems.size)
    == (calvings_agree(calvings) and results_agree(results))

  in_order = calvings.sorted_by(calving => calving.calved)

  // Sorting doesn't change whether her calvings agree.
  proof permutation_distinct(in_order, calvings, calving => calving.calved)
  check_calvings(in_order, edit problems)
  tests = tests_in_order(results, edit problems)
  lactations = split(in_order, tests)
  prove identical(
    lactations.map(each => (each.dates.calved, each.dates.dried_off)),
    in_order.map(each => (each.calved, each.dried_off)),
  )
  prove is_permutation(
    in_order.map(each => (each.calved, each.dried_off)),
    calvings.map(each => (each.calved, each.dried_off)),
  )
  Cow { name, lactations }
}

fn check_calvings(in_order: [Calving], edit problems: List<Problem>) {
  proved require is_in_calving_order(in_order)
  claim (old problems).is_prefix_of(problems)
  claim (problems.size == old problems.size) == calvings_agree(in_order)

  for i in 1..in_order.size {
    earlier = in_order[i - 1]
    later = in_order[i]
    if earlier.calved == later.calved {
      message = "cow {later.cow} has the same calving on line {earlier.line}"
      problems.push(Problem { source: :lactations, line: later.line, message })
    } else if earlier.dried_off is some(last) and last >= later.calved {
      message = "cow {later.cow} has to be dried off before her next calving, on line {later.line}"
      problems.push(Problem { source: :lactations, line: earlier.line, message })
    }
  }
}

fn tests_in_order(results: [TestResult], edit problems: List<Problem>) -> List<TestDay> {
  claim is_in_date_order(result)
  claim every test in result {
    any each in results { each.test == test }
  }

  claim if results_agree(results) {
    every each in results { result.has(each.test) }
  }

  claim (old problems).is_prefix_of(problems)
  claim (problems.size == old problems.size) == results_agree(results)

  in_order = results.sorted_by(each => each.test.date)
  proof permutation_distinct(in_order, results, each => each.test.date)
  var tests = List<TestDay>()
  for i, each in in_order {
    invariant tests.last()?.date == in_order.get(i - 1)?.test.date
    invariant (problems.size == old problems.size) == results_agree(in_order[..i])

    invariant if problems.size == old problems.size {
      every other in in_order[..i] { tests.has(other.test) }
    }

    if tests.last() is some(previous) and previous.date >= each.test.date {
      message = "cow {each.cow} has a test on the same date on line {in_order[i - 1].line}"
      problems.push(Problem { source: :tests, line: each.line, message })
    } else {
      tests.push(each.test)
    }
  }

  tests
}

// Makes a lactation of each of one cow's calvings.
fn split(calvings: [Calving], tests: [TestDay]) -> List<Lactation> {
  proved require is_in_calving_order(calvings) and is_in_date_order(tests)
  claim are_consecutive(result)
  claim result.size == calvings.size
  claim every i, lactation in result {
    lactation.dates.calved == calvings[i].calved
      and lactation.dates.dried_off == calvings[i].dried_off
  }

  claim every i, lactation in result {
    lactation.tests == tests.filter(test => lactation.dates.is_milked_on(test.date))
      and lactation.gave_milk_while_dry
        == any test in tests { test.milk > 0 and casts_doubt_on(result, i, test.date) }
  }

  // A lactation never reaches past the next calving for a test, even with no dry-off date.
  claim every i in 1..result.size {
    every test in result[i - 1].tests { test.date < calvings[i].calved }
  }

  dates = List.filled_by(calvings.size, i => Dates {
    calved: calvings[i].calved,
    dried_off: calvings[i].dried_off,
    next_calving: calvings.get(i + 1)?.calved,
  })

  List.filled_by(dates.size, i => {
    Lactation(dates[i], if i == 0 { :first_calving } else { :after(dates[i - 1]) }, tests)
  })
}

table Reason     | text: Str {
  unknown_cow    | "she isn't in the lactations file"
  before_calving | "it's before her first listed calving"
  dry            | "she was dry then"
}

fn tests_left_out(results: [TestResult], cows: [Cow]) -> List<Problem> {
  proved require cows.all_distinct(cow => cow.name)
  claim if has_all_results(cows, results) {
    every each in results { is_used(each, cows) or is_reported(each, result) }
  }

  claim every problem in result {
    any each in results { is_about(problem, each) and is_unused(each, cows) }
  }

  lactations_by_cow = Map.of(cows, cow => (copy cow.name, cow.lactations[..]))
  prove every cow in cows {
    lactations_by_cow.get(cow.name) is some(found) and identical(found, cow.lactations)
  }

  prove every name, _ in lactations_by_cow {
    any cow in cows { cow.name == name }
  }

  prove every each in results {
    if why_left_out(each.test, lactations_by_cow.get(each.cow) else []) is not none {
      is_unused(each, cows)
    }
  }

  // A test on a milking day is in that lactation, and can't be in a second one.
  prove if has_all_results(cows, results) {
    every each in results {
      every cow in cows {
        if cow.name == each.cow and why_left_out(each.test, cow.lactations) is none {
          cow.uses_of(each.test) == 1
        }
      }
    }
  }

  results.filter_map(each => {
    leave_out(each, try why_left_out(each.test, lactations_by_cow.get(each.cow) else []))
  })
}

// A cow that isn't in the lactations file has no lactations.
fn why_left_out(test: TestDay, lactations: [Lactation]) -> Reason? {
  claim (result is none) == lactations.any(each => each.dates.is_milked_on(test.date))
  claim (result == :unknown_cow) == lactations.is_empty()
  claim if result == :before_calving and are_consecutive(lactations) {
    every each in lactations { test.date < each.dates.calved }
  }

  if lactations.is_empty() { return :unknown_cow }
  if lactations.any(each => each.dates.is_milked_on(test.date)) { return none }
  if lactations.any(each => each.dates.is_dry_on(test.date)) { :dry } else { :before_calving }
}

fn leave_out(result: TestResult, reason: Reason) -> Problem {
  date = Date.from_day_number(result.test.date)
  message = "left out the test of cow {result.cow} on {date}: {reason.text}"
  Problem { source: :tests, line: result.line, message }
}
