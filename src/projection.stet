// Forecasts an unfinished lactation to day 305, from her last test and the herd's curve.
import ./curve { cutoff_day }
import ./estimate { Estimate }
import ./herd { Cow }
import ./lactation { Component, Lactation }
import ./marks

const first_day_to_project_from = 60
pub const min_curve_size = 5

// Whether she's projected, provided that the herd's curve has enough lactations.
pub fn qualifies(lactation: Lactation) -> Bool {
  marks.of(lactation) == [:unfinished]
    and lactation.days_counted() is some(last_test_day)
    and last_test_day >= first_day_to_project_from
}

fn shapes_curve(lactation: Lactation) -> Bool {
  marks.of(lactation).is_empty() and lactation.days_counted() == cutoff_day
}

// The nanograms given on each day from 1 through 305. A large herd's wouldn't fit in an Int.
type DailyYields = List<i128> where it.size == cutoff_day

// The summed yields of `size` lactations.
pub type HerdCurve {
  pub readonly size: Size,
  milk: DailyYields,
  fat: DailyYields,
  protein: DailyYields,
}

pub fn HerdCurve.new(cows: [Cow]) -> HerdCurve {
  sources = cows.flat_map(cow => cow.lactations.filter(shapes_curve))
  HerdCurve {
    size: sources.size,
    milk: daily_yields(sources, :milk),
    fat: daily_yields(sources, :fat),
    protein: daily_yields(sources, :protein),
  }
}

fn daily_yields(lactations: [Lactation], component: Component) -> DailyYields {
  lines = lactations.map(each => each.curve(component))
  List.filled_by(cutoff_day, i => lines.sum(line => i128(line.yield_on(i + 1))))
}

fn HerdCurve.yields(self, component: Component) -> [i128] {
  match component {
    :milk => @milk
    :fat => @fat
    :protein => @protein
  }
}

pub fn HerdCurve.can_project(self, lactation: Lactation) -> Bool {
  @size >= min_curve_size and qualifies(lactation)
}

// Returns her total so far, plus the forecast for the days after her last test.
pub fn HerdCurve.project(self, lactation: Lactation, component: Component) -> Estimate {
  require @can_project(lactation)

  test_day = lactation.days_counted() else never
  weight = lactation.tests[lactation.tests.size - 1].weight(component)
  yields = @yields(component)
  on_test_day = yields[test_day - 1]
  afterward = yields[test_day..].sum()

  // Each lactation's yield on each day was rounded up by less than a nanogram.
  least = i128(weight).mul_div(afterward - @size * (cutoff_day - test_day), on_test_day, :floor)
  most = i128(weight).mul_div(afterward, on_test_day - @size, :ceiling)
  so_far = estimate.so_far(lactation, component)
  Estimate { least: so_far.least + fitted(least), most: so_far.most + fitted(most) }
}

// With no unlikely test, a day's forecast is at most 15 kg of fat times 1,500, and 245 of those
// fit.
fn fitted(nanograms: i128?) -> Int {
  Int(nanograms else panic("the herd gives something on every day"))
}
