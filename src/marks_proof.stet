// Why likely tests give every day a believable yield. None of this runs.
part of marks

proof fn likely_tests_are_believable(lactation: Lactation, day: CountedDay) {
  require not lactation.tests.is_empty() and not has_unlikely_test(lactation)
  claim is_believable_on(lactation, day)

  // The day's yield comes from the tests on either side of it, or from just one at either end.
  tests = lactation.tests
  date = lactation.dates.calved + day - 1
  next = tests.find_where(test => test.date >= date) else (tests.size - 1)
  prove is_likely(tests[next], :fat) and is_likely(tests[next], :protein)
  if next > 0 and tests[next].date >= date {
    prove is_likely(tests[next - 1], :fat) and is_likely(tests[next - 1], :protein)
    milk = lactation.curve(:milk)
    line_stays_believable(milk, lactation.curve(:fat), next, day)
    line_stays_believable(milk, lactation.curve(:protein), next, day)
  }
}

// `solid` is the fat or the protein.
proof fn line_stays_believable(milk: Curve, solid: Curve, next: Size, day: CountedDay) {
  require 0 < next < milk.points.size == solid.points.size
  require milk.points[next - 1].day < day <= milk.points[next].day
  require every i in next - 1..next + 1 {
    milk.points[i].day == solid.points[i].day
      and 1_000_000_000_000 <= milk.points[i].weight <= 100_000_000_000_000
      and milk.points[i].weight <= solid.points[i].weight * 100 <= milk.points[i].weight * 15
  }

  claim 1_000_000_000_000 <= milk.yield_on(day) <= 100_000_000_000_000
  claim milk.yield_on(day) <= solid.yield_on(day) * 100 < milk.yield_on(day) * 15 + 100

  since = day - milk.points[next - 1].day
  until = milk.points[next].day - day
  all_milk = milk.points[next - 1].weight * until + milk.points[next].weight * since
  all_solid = solid.points[next - 1].weight * until + solid.points[next].weight * since

  // A weighted sum of the two tests keeps the shares that they both have.
  prove all_milk <= all_solid * 100 <= all_milk * 15

  // Each yield is that sum divided by the days between the tests, and rounded up.
  prove (milk.yield_on(day) - 1) * (since + until)
    < all_milk
    <= milk.yield_on(day) * (since + until)
  prove (solid.yield_on(day) - 1) * (since + until)
    < all_solid
    <= solid.yield_on(day) * (since + until)
}
