// Why regular tests are enough, and likely ones give every day a believable yield. None of this
// runs.
part of marks

proof fn regular_tests_are_enough(lactation: Lactation, component: Component) {
  require is_tested_regularly(lactation, component)
  claim not is_barely_tested(lactation, component)
}

proof fn likely_tests_are_believable(lactation: Lactation, component: Component, day: CountedDay) {
  require lactation.is_tested_for(component) and not has_unlikely_weight(lactation, component)
  claim is_believable_on(lactation, component, day)

  day_is_in_range(lactation, component, day)
  if component is not :milk and every test in lactation.tests { test.has(component) } {
    day_keeps_its_share(lactation, component, day)
  }
}

proof fn day_is_in_range(lactation: Lactation, component: Component, day: CountedDay) {
  require lactation.is_tested_for(component) and not has_unlikely_weight(lactation, component)

  spec weight = lactation.curve(component).yield_on(day)
  claim if component is :milk {
    1_000_000_000_000 <= weight <= 100_000_000_000_000
  } else {
    10_000_000_000 <= weight <= 15_000_000_000_000
  }

  // The day's yield comes from the tests on either side of it, or from just one at either end.
  tests = lactation.tests_for(component)
  date = lactation.dates.calved + day - 1
  next = tests.find_where(test => test.date >= date) else (tests.size - 1)
  likely_weight_is_in_range(tests[next], component)
  if next > 0 and tests[next].date >= date {
    // Both ends of the interval are in range, so the day between them is too.
    likely_weight_is_in_range(tests[next - 1], component)
    yield_is_between(lactation.curve(component), next, day)
  }
}

proof fn day_keeps_its_share(lactation: Lactation, component: Component, day: CountedDay) {
  require component is not :milk and every test in lactation.tests { test.has(component) }
  require lactation.is_tested_for(component) and not has_unlikely_weight(lactation, component)

  spec milk = lactation.curve(:milk).yield_on(day)
  claim milk <= lactation.curve(component).yield_on(day) * 100 < milk * 15 + 100

  tests = lactation.tests
  prove identical(lactation.tests_for(component), tests)
  date = lactation.dates.calved + day - 1
  next = tests.find_where(test => test.date >= date) else (tests.size - 1)
  point_keeps_its_share(lactation, component, next)
  if next > 0 and tests[next].date >= date {
    point_keeps_its_share(lactation, component, next - 1)
    line_stays_believable(lactation.curve(:milk), lactation.curve(component), next, day)
  }
}

proof fn likely_weight_is_in_range(test: TestDay, component: Component) {
  require test.has(component) and is_likely(test, component)
  claim component is :milk or 10_000_000_000 <= test.weight(component) <= 15_000_000_000_000
}

// With no blank, the milk line and the other have their points on the same days.
proof fn point_keeps_its_share(lactation: Lactation, component: Component, at: Size) {
  require component is not :milk and every test in lactation.tests { test.has(component) }
  require at < lactation.tests.size and is_likely(lactation.tests[at], component)

  spec milk = lactation.curve(:milk).points[at]
  spec solid = lactation.curve(component).points[at]
  claim milk.day == solid.day and 1_000_000_000_000 <= milk.weight <= 100_000_000_000_000
  claim milk.weight <= solid.weight * 100 <= milk.weight * 15

  prove identical(lactation.tests_for(component), lactation.tests)
}

proof fn yield_is_between(line: Curve, next: Size, day: CountedDay) {
  require 0 < next < line.points.size
  require line.points[next - 1].day < day <= line.points[next].day
  claim min(line.points[next - 1].weight, line.points[next].weight)
    <= line.yield_on(day)
    <= max(line.points[next - 1].weight, line.points[next].weight)
}

// `solid` is the fat or the protein.
proof fn line_stays_believable(milk: Curve, solid: Curve, next: Size, day: CountedDay) {
  require 0 < next < milk.points.size == solid.points.size
  require milk.points[next - 1].day < day <= milk.points[next].day
  require every i in next - 1..next + 1 {
    milk.points[i].day == solid.points[i].day
      and 1_000_000_000_000 <= milk.points[i].weight <= 100_000_000_000_000
      and milk.points[i].weight <= solid.points[i].weight * 100 <= milk.points[i].weight * 15
  }

  claim 1_000_000_000_000 <= milk.yield_on(day) <= 100_000_000_000_000
  claim milk.yield_on(day) <= solid.yield_on(day) * 100 < milk.yield_on(day) * 15 + 100

  since = day - milk.points[next - 1].day
  until = milk.points[next].day - day
  all_milk = milk.points[next - 1].weight * until + milk.points[next].weight * since
  all_solid = solid.points[next - 1].weight * until + solid.points[next].weight * since

  // A weighted sum of the two tests keeps the shares that they both have.
  prove all_milk <= all_solid * 100 <= all_milk * 15

  // Each yield is that sum divided by the days between the tests, and rounded up.
  prove (milk.yield_on(day) - 1) * (since + until)
    < all_milk
    <= milk.yield_on(day) * (since + until)
  prove (solid.yield_on(day) - 1) * (since + until)
    < all_solid
    <= solid.yield_on(day) * (since + until)
}
