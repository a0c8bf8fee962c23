// Forecasts an unfinished lactation to day 305, from her last test and the herd's curve.
import ./curve { CountedDay, Curve, Nanograms, cutoff_day }
import ./estimate { Estimate }
import ./herd { Cow }
import ./lactation { Component, Lactation }
import ./marks
import ./standing

fn shapes_curve(lactation: Lactation) -> Bool {
  marks.of(lactation).is_empty() and lactation.days_counted() == cutoff_day
}

// The nanograms given on each day from 1 through 305. A large herd's wouldn't fit in an Int.
type DailyYields = List<i128> where it.size == cutoff_day

// The summed yields of `size` lactations.
pub type HerdCurve {
  pub readonly size: Size,
  milk: DailyYields,
  fat: DailyYields,
  protein: DailyYields,
}
  claim is_believable(@milk, @size)
    and is_believable(@fat, @size)
    and is_believable(@protein, @size)

// An unmarked lactation gives at least 1% of a kilogram of everything, every day.
spec fn is_believable(yields: [i128], size: Int) -> Bool {
  every weight in yields { weight >= size * 10_000_000_000 }
}

spec fn unmarked_305_day_lactations(cows: [Cow]) -> [Lactation] {
  cows.flat_map(
    cow => cow.lactations.filter(each => marks.of(each).is_empty() and each.days_counted() == 305)
  )
}

// Only claims call this. It can't be a spec function, since it calls code that might not return.
fn yield_of(lactation: Lactation, component: Component, day: CountedDay) -> Int? {
  if lactation.is_tested_for(component) { lactation.curve(component).yield_on(day) } else { none }
}

// Whether each day has the sum of these lactations' yields on that day.
spec fn are_sums(yields: [i128], lactations: [Lactation], component: Component) -> Bool {
  yields.size == 305 and every day in 1..306 {
    yields[day - 1] == lactations.sum(each => yield_of(each, component, day) else 0)
  }
}

pub fn HerdCurve.new(cows: [Cow]) -> HerdCurve {
  claim result.size == unmarked_305_day_lactations(cows).size
  claim every component: Component {
    are_sums(result.yields(component), unmarked_305_day_lactations(cows), component)
  }

  sources = cows.flat_map(cow => cow.lactations.filter(shapes_curve))
  prove identical(sources, unmarked_305_day_lactations(cows))
  prove every each in sources { marks.of(each).is_empty() and each.days_counted() == 305 }
  HerdCurve {
    size: sources.size,
    milk: daily_yields(sources, :milk),
    fat: daily_yields(sources, :fat),
    protein: daily_yields(sources, :protein),
  }
}

fn daily_yields(lactations: [Lactation], component: Component) -> DailyYields {
  proved require every each in lactations {
    marks.of(each).is_empty() and each.days_counted() == 305
  }

  claim are_sums(result, lactations, component)
  claim is_believable(result, lactations.size)

  var yields = List.filled(cutoff_day, i128(0))
  for lactation in lactations { yields = with_added(yields, lactation, component) }

  yields
}

fn with_added(yields: DailyYields, lactation: Lactation, component: Component) -> DailyYields {
  proved require marks.of(lactation).is_empty() and lactation.days_counted() == 305
  claim every day in 1..306 {
    result[day - 1] == yields[day - 1] + (yield_of(lactation, component, day) else 0)
  }

  claim every i in 0..305 { result[i] >= yields[i] + 10_000_000_000 }

  proof marks.unmarked_total_is_believable(lactation, component)
  line = lactation.curve(component)
  List.filled_by(cutoff_day, i => yields[i] + line.yield_on(i + 1))
}

fn HerdCurve.yields(self, component: Component) -> [i128] {
  match component {
    :milk => @milk
    :fat => @fat
    :protein => @protein
  }
}

// Returns her total so far, plus the forecast for the days after her last test. That starts from
// her line's weight on the test's day, which is the test's own unless it has a blank.
pub fn HerdCurve.project(self, lactation: Lactation, component: Component) -> Estimate {
  require standing.of(lactation, @size) == :projected

  claim lactation.total(component) is some(given)
    and lactation.tests.last() is some(test)
    and is_forecast(
      result.most - given,
      if test.has(component) {
        test.weight(component)
      } else {
        lactation.curve(component).yield_on(test.date - lactation.dates.calved + 1)
      },
      @yields(component),
      test.date - lactation.dates.calved + 1,
      @size,
    )

  // It's never less than she has already given.
  claim lactation.total(component) is some(given) and result.most >= given

  test_day = lactation.days_counted() else never
  weight = lactation.curve(component).yield_on(test_day)
  spec last = lactation.tests[lactation.tests.size - 1]
  prove test_day == last.date - lactation.dates.calved + 1
  prove if last.has(component) { weight == last.weight(component) } by {
    line_meets_last_test(lactation, component, test_day)
  }

  so_far = estimate.so_far(lactation, component)
  rest = forecast(weight, @yields(component), test_day, @size)
  Estimate { least: so_far.least + rest.least, most: so_far.most + rest.most }
}

proof fn line_meets_last_test(lactation: Lactation, component: Component, day: CountedDay) {
  require lactation.tests.last() is some(last)
    and last.has(component)
    and day == last.date - lactation.dates.calved + 1
  claim lactation.curve(component).yield_on(day)
    == lactation.tests[lactation.tests.size - 1].weight(component)

  tests = lactation.tests_for(component)
  line_meets_point(lactation.curve(component), tests.size - 1, day)
}

proof fn line_meets_point(line: Curve, at: Size, day: CountedDay) {
  require at < line.points.size and line.points[at].day == day
  claim line.yield_on(day) == line.points[at].weight
}

// Whether `nanograms` is the test's weight, times the herd's yield after its day, divided by the
// herd's yield on it. It errs upward, by taking a nanogram for each lactation off the divisor.
spec fn is_forecast(nanograms: Int, weight: Int, yields: [i128], day: Int, size: Int) -> Bool {
  if not (1 <= day <= yields.size) { return false }
  divisor = yields[day - 1] - size
  (nanograms - 1) * divisor < weight * yields[day..].sum() <= nanograms * divisor
}

fn forecast(weight: Nanograms, yields: DailyYields, test_day: CountedDay, size: Size) -> Estimate {
  proved require size > 0 and is_believable(yields, size)
  claim is_forecast(result.most, weight, yields, test_day, size)
  claim result.most >= 0

  on_test_day = yields[test_day - 1]
  afterward = yields[test_day..].sum()

  // Each lactation's yield on each day was rounded up by less than a nanogram.
  Estimate {
    least: scaled(weight, afterward - size * (cutoff_day - test_day), on_test_day, :floor),
    most: scaled(weight, afterward, on_test_day - size, :ceiling),
  }
}

// With no unlikely test, a day gets at most 1,500 times 15 kg of fat, and 245 such days fit an Int.
fn scaled(weight: Nanograms, numerator: i128, denominator: i128, rounding: Round) -> Int {
  Int(i128(weight).mul_div(numerator, denominator, rounding) else panic("a forecast fits"))
}
